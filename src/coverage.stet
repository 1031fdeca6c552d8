// Which pairs of fault and stage a client has got through, and the choice of its next trial.
import random
import server/store
import ./forms { Form }
import ./runs { Run }
import ./trials { Fault, Trial, all_faults, max_faults }

// A failed run counts for nothing, because one bug may have hidden another.
pub type Coverage {
  steering_counts: Map<Int, Size> = Map(),   // by each fault's code
  passed_forms: Set<(Fault, Form)> = Set(),  // those that were passed with no other fault
}

pub Coverage is store.Row {
  version = 2
  steering_counts as "passes_by_code"

  // Version 1 didn't note a pass's form, so it only shows that of a pair which has just one.
  fn upgrade(take old: CoverageV1) -> Coverage {
    passed = all_faults.filter(fault => {
      fault.kind is :damage | :repeat and old.passes_by_code.has(fault.code())
    })

    Coverage {
      steering_counts: old.passes_by_code,
      passed_forms: Set.of(passed.map(fault => (fault, Form.only))),
    }
  }
}

data CoverageV1 { passes_by_code: Map<Int, Size> = Map() }

pub CoverageV1 is store.Row

pub fn Coverage.new() -> Coverage {
  claim every fault: Fault { not result.has_reportable_pass(fault) }
  claim every fault: Fault {
    every form: Form { not result.has_passed_form(fault, form) }
  }

  Coverage {}
}

// How many passed runs put this fault to the test, in any form and among any other faults. This
// only steers the choice of trials, and never reaches the report.
pub fn Coverage.steering_count(self, fault: Fault) -> Size {
  @steering_counts.get(fault.code()) else 0
}

pub fn Coverage.has_passed_form(self, fault: Fault, form: Form) -> Bool {
  @passed_forms.has((fault, form))
}

// Whether the client has passed every form of this fault alone. The report then says `passed`,
// unless the fault is also a reproduction.
pub fn Coverage.has_reportable_pass(self, fault: Fault) -> Bool {
  // These are PROTOCOL.md's 28 forms.
  claim result == match fault.kind {
    :cut => @has_passed_form(fault, :in_line)
      and (fault.stage is :opening | :resume or @has_passed_form(fault, :in_bytes))
    :replace => @has_passed_form(fault, :same_size) and @has_passed_form(fault, :new_size)
    :damage | :repeat => @has_passed_form(fault, :only)
  }

  forms.forms_of(fault).all(form => @has_passed_form(fault, form))
}

pub fn Coverage.record(edit self, run: Run) {
  claim is_credited(old self, run, self)

  // A client that can't pass a fault alone never gets that pair passed, whatever else it passes.
  claim every fault: Fault {
    if @has_reportable_pass(fault) and not (old self).has_reportable_pass(fault) {
      run.has_passed() and run.download.trial.faults == [fault]
    }
  }

  if not run.has_passed() { return }
  sent = run.faults_sent()
  @count_for_steering(sent)

  // A client may start over after any other fault. That drops the harm that this one did, or leaves
  // it no pieces to spoil, and the requests needn't show it. So only a pass of it alone is
  // reported.
  if sent is [fault] { @credit_for_report(run.trial(), fault) }
}

fn Coverage.count_for_steering(edit self, sent: [Fault]) {
  for fault in sent {
    if not sent.any(other => hides(other, fault)) {
      @steering_counts[fault.code()] = @steering_count(fault) + 1
    }
  }
}

fn Coverage.credit_for_report(edit self, trial: Trial, fault: Fault) {
  if forms.form_in(trial, fault) is some(form) { @passed_forms.add((fault, form)) }
}

// A replacement has the client drop all that it had, and with it any harm that came before.
fn hides(later: Fault, earlier: Fault) -> Bool {
  later.kind is :replace and later.code() > earlier.code()
}

// Whether the final checksum could show what this fault did to the client's file.
spec fn puts_to_test(trial: Trial, fault: Fault) -> Bool {
  trial.faults.has(fault)
    and every other in trial.faults { not (other.kind is :replace and other.code() > fault.code()) }
}

// The form in which the trial puts this fault to the test, if it does.
spec fn tested_form(trial: Trial, fault: Fault) -> Form? {
  if puts_to_test(trial, fault) { forms.form_in(trial, fault) } else { none }
}

// A form has been passed just when it had been before, or this run passed it with no other fault.
pub spec fn is_credited(before: Coverage, run: Run, after: Coverage) -> Bool {
  every fault: Fault {
    every form: Form {
      after.has_passed_form(fault, form)
        == (before.has_passed_form(fault, form)
          or (run.has_passed()
            and run.download.trial.faults == [fault]
            and forms.form_in(run.download.trial, fault) == form))
    }
  }
}

// Whether the client has neither passed every form of this fault nor failed on it alone.
pub spec fn Coverage.is_untested(self, fault: Fault, known_failures: [List<Fault>]) -> Bool {
  not @has_reportable_pass(fault) and not known_failures.has([fault])
}

// Whether the trial tests this fault in a form that the client has yet to pass alone.
pub spec fn Coverage.tests_lacking_form(self, trial: Trial, fault: Fault) -> Bool {
  tested_form(trial, fault) is some(form)
    and forms.forms_of(fault).has(form)
    and not @has_passed_form(fault, form)
}

// Builds a trial around a lead, which is the fault that most needs testing. The seed picks the file
// and breaks ties, so once everything is covered, later trials still bring new files and new
// combinations.
//
// It avoids every combination of faults in `known_failures`, which would only find the same bug
// again and hide the others. With `isolate`, an untested pair gets a trial to itself.
pub fn Coverage.choose(
  self,
  seed: Int,
  known_failures: [List<Fault>] = [],
  isolate: Bool = false,
) -> Trial {
  proved require every known in known_failures { trials.is_in_order(known) }

  claim if any fault in all_faults { @is_untested(fault, known_failures) } {
    any fault in result.faults {
      @is_untested(fault, known_failures)
        and @tests_lacking_form(result, fault)
        and if isolate {
          every other in result.faults { other == fault }
        }
    }
  }

  var rng = random.new(seed)
  file = rng.between(100, 999)
  ranked = @rank(edit rng)
  lead = @lead_of(ranked, known_failures) else return Trial { file, faults: [] }
  faults: List<Fault> = if isolate and not @has_reportable_pass(lead) {
    [lead]
  } else {
    @fill(lead, ranked, known_failures)
  }

  @with_lacking_form(Trial { file, faults }, lead)
}

// Every fault. Those that the client hasn't passed come first, and then the least tested.
fn Coverage.rank(self, edit rng: random.Rng) -> List<Fault> {
  claim every fault in all_faults { result.has(fault) }
  claim @has_unpassed_first(result)

  var ranked = all_faults
  rng.shuffle(edit ranked)
  ranked.sort_by(fault => (@has_reportable_pass(fault), @steering_count(fault)))
  ranked
}

spec fn Coverage.has_unpassed_first(self, ranked: [Fault]) -> Bool {
  every at, fault in ranked {
    @has_reportable_pass(fault)
      or every earlier in 0..at { not @has_reportable_pass(ranked[earlier]) }
  }
}

// The first fault that isn't a known failure by itself.
fn Coverage.lead_of(self, ranked: [Fault], known_failures: [List<Fault>]) -> Fault? {
  proved require every known in known_failures { trials.is_in_order(known) }
  proved require @has_unpassed_first(ranked)

  claim if any fault in ranked { @is_untested(fault, known_failures) } {
    result is some(lead) and @is_untested(lead, known_failures)
  }

  ranked.first_where(fault => not known_failures.any(known => completes(known, [], fault)))
}

// The lead and as many of the ranked faults as fit, in a trial's order. No replacement comes after
// a lead that hasn't been passed, or after a fault that no passed run has tested.
fn Coverage.fill(self, lead: Fault, ranked: [Fault], known_failures: [List<Fault>]) -> List<Fault> {
  claim result.has(lead)
  claim @has_reportable_pass(lead) or every other in result { not hides(other, lead) }

  is_lead_passed = @has_reportable_pass(lead)
  var chosen: List<Fault> = [lead]
  for fault in ranked {
    invariant is_lead_passed or every other in chosen { not hides(other, lead) }

    if chosen.size == max_faults { break }
    if fault == lead or (hides(fault, lead) and not is_lead_passed) { continue }
    if chosen.any(other => @clash(other, fault)) { continue }
    if not known_failures.any(known => completes(known, chosen, fault)) { chosen.push(fault) }
  }

  all_faults.filter(fault => chosen.has(fault))
}

// The trial, on a file that gives the lead a form which the client hasn't passed, if there is one.
fn Coverage.with_lacking_form(self, take trial: Trial, lead: Fault) -> Trial {
  claim result.faults == trial.faults
  claim if not @has_reportable_pass(lead) and puts_to_test(trial, lead) {
    @tests_lacking_form(result, lead)
  }

  lacking = forms.forms_of(lead).filter(form => not @has_passed_form(lead, form))
  if lacking.is_empty() { trial } else { moved_to_show(trial, lead, lacking) }
}

// The same faults on the first file, counting on from the trial's own, where `fault` takes one of
// the wanted forms.
fn moved_to_show(trial: Trial, fault: Fault, wanted: [Form]) -> Trial {
  claim result.faults == trial.faults
  claim forms.form_in(result, fault) is some(form) and wanted.has(form)

  for step in 0..900 {
    moved = Trial { ..trial, file: 100 + (trial.file - 100 + step) % 900 }
    if forms.form_in(moved, fault) is some(form) and wanted.has(form) { return moved }
  }

  panic("every form is on some file")
}

// Whether no passed run has tested one of the two, and the other would hide it.
fn Coverage.clash(self, a: Fault, b: Fault) -> Bool {
  (hides(a, b) and @steering_count(b) == 0) or (hides(b, a) and @steering_count(a) == 0)
}

// Whether `fault` is the one part of `combination` that isn't chosen yet.
fn completes(combination: [Fault], chosen: [Fault], fault: Fault) -> Bool {
  claim if chosen.is_empty() and trials.is_in_order(combination) {
    result == (combination == [fault])
  }

  combination.has(fault) and combination.all(part => part == fault or chosen.has(part))
}
