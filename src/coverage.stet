// Which pairs of fault and stage a client has got through, and the choice of its next trial.
import random
import server/store
import ./forms { Form }
import ./runs { Run }
import ./trials { Fault, Trial, all_faults, max_faults }

// A failed run counts for nothing, because one bug may have hidden another.
pub type Coverage {
  steering_counts: Map<Int, Size> = Map(),   // by each fault's code
  passed_forms: Set<(Fault, Form)> = Set(),  // those that were passed with no other fault
}

pub Coverage is store.Row {
  version = 2
  steering_counts as "passes_by_code"

  // Version 1 didn't note a pass's form, so it only shows that of a pair which has just one.
  fn upgrade(take old: CoverageV1) -> Coverage {
    passed = all_faults.filter(fault => {
      fault.kind is :damage | :repeat and old.passes_by_code.has(fault.code())
    })

    Coverage {
      steering_counts: old.passes_by_code,
      passed_forms: Set.of(passed.map(fault => (fault, Form.only))),
    }
  }
}

data CoverageV1 { passes_by_code: Map<Int, Size> = Map() }

pub CoverageV1 is store.Row

pub fn Coverage.new() -> Coverage {
  claim every fault: Fault { not result.has_reportable_pass(fault) }
  claim every fault: Fault {
    every form: Form { not result.has_passed_form(fault, form) }
  }

  Coverage {}
}

// How many passed runs put this fault to the test, in any form and among any other faults. This
// only steers the choice of trials, and never reaches the report.
pub fn Coverage.steering_count(self, fault: Fault) -> Size {
  @steering_counts.get(fault.code()) else 0
}

pub fn Coverage.has_passed_form(self, fault: Fault, form: Form) -> Bool {
  @passed_forms.has((fault, form))
}

// Whether the client has passed every form of this fault alone. The report then says `passed`,
// unless the fault is also a reproduction.
pub fn Coverage.has_reportable_pass(self, fault: Fault) -> Bool {
  // These are PROTOCOL.md's 28 forms.
  claim result == match fault.kind {
    :cut => @has_passed_form(fault, :in_line)
      and (fault.stage is :opening | :resume or @has_passed_form(fault, :in_bytes))
    :replace => @has_passed_form(fault, :same_size) and @has_passed_form(fault, :new_size)
    :damage | :repeat => @has_passed_form(fault, :only)
  }

  forms.forms_of(fault).all(form => @has_passed_form(fault, form))
}

pub fn Coverage.record(edit self, run: Run) {
  claim is_credited(old self, run, self)

  // A client that can't pass a fault alone never gets that pair passed, whatever else it passes.
  claim every fault: Fault {
    if @has_reportable_pass(fault) and not (old self).has_reportable_pass(fault) {
      run.has_passed() and run.download.trial.faults == [fault]
    }
  }

  if not run.has_passed() { return }
  sent = run.faults_sent()
  @count_for_steering(sent)

  // A client may start over after any other fault. That drops the harm that this one did, or leaves
  // it no pieces to spoil, and the requests needn't show it. So only a pass of it alone is
  // reported.
  if sent is [fault] { @credit_for_report(run.trial(), fault) }
}

fn Coverage.count_for_steering(edit self, sent: [Fault]) {
  for fault in sent {
    if not sent.any(other => hides(other, fault)) {
      @steering_counts[fault.code()] = @steering_count(fault) + 1
    }
  }
}

fn Coverage.credit_for_report(edit self, trial: Trial, fault: Fault) {
  if forms.form_in(trial, fault) is some(form) { @passed_forms.add((fault, form)) }
}

// A replacement has the client drop all that it had, and with it any harm that came before.
fn hides(later: Fault, earlier: Fault) -> Bool {
  later.kind is :replace and later.code() > earlier.code()
}

// Whether the final checksum could show what this fault did to the client's file.
spec fn puts_to_test(trial: Trial, fault: Fault) -> Bool {
  trial.faults.has(fault)
    and every other in trial.faults { not (other.kind is :replace and other.code() > fault.code()) }
}

// The form in which the trial puts this fault to the test, if it does.
spec fn tested_form(trial: Trial, fault: Fault) -> Form? {
  if puts_to_test(trial, fault) { forms.form_in(trial, fault) } else { none }
}

// A form has been passed just when it had been before, or this run passed it with no other fault.
pub spec fn is_credited(before: Coverage, run: Run, after: Coverage) -> Bool {
  every fault: Fault {
    every form: Form {
      after.has_passed_form(fault, form)
        == (before.has_passed_form(fault, form)
          or (run.has_passed()
            and run.download.trial.faults == [fault]
            and forms.form_in(run.download.trial, fault) == form))
    }
  }
}

// Whether the client has neither passed every form of this fault nor failed on it alone.
pub spec fn Coverage.is_untested(self, fault: Fault, known_failures: [List<Fault>]) -> Bool {
  not @has_reportable_pass(fault) and not known_failures.has([fault])
}

// Whether the trial tests this fault in a form that the client has yet to pass alone.
pub spec fn Coverage.tests_lacking_form(self, trial: Trial, fault: Fault) -> Bool {
  tested_form(trial, fault) is some(form)
    and forms.forms_of(fault).has(form)
    and not @has_passed_form(fault, form)
}

// Fills a trial with the least tested faults. The seed picks the file and breaks ties, so once
// everything is covered, later trials still bring new files and new combinations. Until then, the
// file is one that gives an untested pair a form that it lacks.
//
// It avoids every combination of faults in `known_failures`, which would only find the same bug
// again and hide the others. And it puts no replacement after that pair, or after a fault that no
// passed run has tested.
//
// With `isolate`, an untested pair gets a trial to itself.
pub fn Coverage.choose(
  self,
  seed: Int,
  known_failures: [List<Fault>] = [],
  isolate: Bool = false,
) -> Trial {
  proved require every known in known_failures { trials.is_in_order(known) }

  claim if any fault in all_faults { @is_untested(fault, known_failures) } {
    any fault in result.faults {
      @is_untested(fault, known_failures)
        and @tests_lacking_form(result, fault)
        and if isolate {
          every other in result.faults { other == fault }
        }
    }
  }

  var rng = random.new(seed), ranked = all_faults, chosen = List<Fault>()
  file = rng.between(100, 999)
  rng.shuffle(edit ranked)
  ranked.sort_by(fault => (@has_reportable_pass(fault), @steering_count(fault)))

  // The first pair to be chosen is an untested one, if there is any.
  spec has_untested = any fault in ranked { @is_untested(fault, known_failures) }
  prove every fault in all_faults { ranked.has(fault) }
  for at, fault in ranked {
    invariant every i in 0..at {
      not @is_untested(ranked[i], known_failures) or chosen.size > 0
    }

    invariant if has_untested and chosen.size > 0 {
      @is_untested(chosen[0], known_failures)
        and (every other in chosen { not hides(other, chosen[0]) })
        and if isolate { chosen.size == 1 }
    }

    prove if has_untested and chosen.is_empty() { not @has_reportable_pass(fault) }
    if chosen.size == max_faults { break }
    if chosen.first() is some(lead) and not @has_reportable_pass(lead) {
      if isolate { break }
      if hides(fault, lead) { continue }
    }

    if chosen.any(other => @clash(other, fault)) { continue }
    if not known_failures.any(known => completes(known, chosen, fault)) { chosen.push(fault) }
  }

  faults = all_faults.filter(fault => chosen.has(fault))
  prove if has_untested { chosen.size > 0 and all_faults.has(chosen[0]) }
  prove if has_untested { faults.has(chosen[0]) }
  prove if has_untested {
    every other in faults { not hides(other, chosen[0]) }
  }

  prove if has_untested and isolate {
    every other in faults { other == chosen[0] }
  }

  drawn = Trial { file, faults }
  lead = chosen.first() else return drawn
  lacking = forms.forms_of(lead).filter(form => not @has_passed_form(lead, form))
  if lacking.is_empty() { return drawn }

  trial = moved_to_show(drawn, lead, lacking)
  prove if has_untested { puts_to_test(trial, lead) }
  prove if has_untested { @tests_lacking_form(trial, lead) }
  trial
}

// The same faults on the first file, counting on from the trial's own, where `fault` takes one of
// the wanted forms.
fn moved_to_show(trial: Trial, fault: Fault, wanted: [Form]) -> Trial {
  claim result.faults == trial.faults
  claim forms.form_in(result, fault) is some(form) and wanted.has(form)

  for step in 0..900 {
    moved = Trial { ..trial, file: 100 + (trial.file - 100 + step) % 900 }
    if forms.form_in(moved, fault) is some(form) and wanted.has(form) { return moved }
  }

  panic("every form is on some file")
}

// Whether no passed run has tested one of the two, and the other would hide it.
fn Coverage.clash(self, a: Fault, b: Fault) -> Bool {
  (hides(a, b) and @steering_count(b) == 0) or (hides(b, a) and @steering_count(a) == 0)
}

// Whether `fault` is the one part of `combination` that isn't chosen yet.
fn completes(combination: [Fault], chosen: [Fault], fault: Fault) -> Bool {
  claim if chosen.is_empty() and trials.is_in_order(combination) {
    result == (combination == [fault])
  }

  combination.has(fault) and combination.all(part => part == fault or chosen.has(part))
}
