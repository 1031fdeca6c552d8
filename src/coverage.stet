// Which pairs of fault and stage a client has got through, and the choice of its next trial.
import random
import server/store
import ./runs { Run }
import ./trials { Fault, Trial, all_faults, max_faults }

// For each fault's code, how many passed runs put that fault to the test. A failed run counts for
// nothing, because one bug may have hidden another.
pub type Coverage { passes_by_code: Map<Int, Size> = Map() }

pub Coverage is store.Row

pub fn Coverage.new() -> Coverage {
  claim every fault: Fault { result.passes(fault) == 0 }

  Coverage {}
}

pub fn Coverage.passes(self, fault: Fault) -> Size { @passes_by_code.get(fault.code()) else 0 }

pub fn Coverage.record(edit self, run: Run) {
  claim is_credited(old self, run, self)

  if not run.has_passed() { return }
  sent = run.faults_sent()
  for at, fault in sent {
    invariant every it: Fault {
      (@passes(it) > 0)
        == ((old self).passes(it) > 0
          or (sent[..at].has(it) and puts_to_test(run.download.trial, it)))
    }

    if sent.any(other => hides(other, fault)) { continue }
    @passes_by_code[fault.code()] = @passes(fault) + 1
  }
}

// A replacement has the client drop all that it had, and with it any harm that came before.
fn hides(later: Fault, earlier: Fault) -> Bool {
  later.kind is :replace and later.code() > earlier.code()
}

// Whether the final checksum would show what this fault did to the client's file.
pub spec fn puts_to_test(trial: Trial, fault: Fault) -> Bool {
  trial.faults.has(fault)
    and every other in trial.faults { not (other.kind is :replace and other.code() > fault.code()) }
}

// A pair has been passed just when it had been before, or this run passed a test of it.
pub spec fn is_credited(before: Coverage, run: Run, after: Coverage) -> Bool {
  every fault: Fault {
    (after.passes(fault) > 0)
      == (before.passes(fault) > 0
        or (run.has_passed() and puts_to_test(run.download.trial, fault)))
  }
}

// Whether the client has neither passed a test of this fault nor failed on it alone.
pub spec fn Coverage.is_untested(self, fault: Fault, known_failures: [List<Fault>]) -> Bool {
  @passes(fault) == 0 and not known_failures.has([fault])
}

// Fills a trial with the least tested faults. The seed picks the file and breaks ties, so once
// everything is covered, later trials still bring new files and new combinations.
//
// It avoids every combination of faults in `known_failures`, which would only find the same bug
// again and hide the others. And it puts no replacement after a fault that has yet to be passed.
pub fn Coverage.choose(self, seed: Int, known_failures: [List<Fault>] = []) -> Trial {
  proved require every known in known_failures { trials.is_in_order(known) }

  claim if any fault in all_faults { @is_untested(fault, known_failures) } {
    any fault in result.faults {
      @is_untested(fault, known_failures) and puts_to_test(result, fault)
    }
  }

  var rng = random.new(seed), ranked = all_faults, chosen = List<Fault>()
  file = rng.between(100, 999)
  rng.shuffle(edit ranked)
  ranked.sort_by(fault => @passes(fault))

  // The first pair to be chosen is an untested one, if there is any.
  spec has_untested = any fault in ranked { @is_untested(fault, known_failures) }
  prove every fault in all_faults { ranked.has(fault) }
  for at, fault in ranked {
    invariant every i in 0..at {
      not @is_untested(ranked[i], known_failures) or chosen.size > 0
    }

    invariant if has_untested and chosen.size > 0 {
      @is_untested(chosen[0], known_failures)
        and every other in chosen { not hides(other, chosen[0]) }
    }

    prove if has_untested and chosen.is_empty() { @passes(fault) == 0 }
    if chosen.size == max_faults { break }
    if chosen.any(other => @clash(other, fault)) { continue }
    if not known_failures.any(known => completes(known, chosen, fault)) { chosen.push(fault) }
  }

  faults = all_faults.filter(fault => chosen.has(fault))
  prove if has_untested { chosen.size > 0 and all_faults.has(chosen[0]) }
  prove if has_untested { faults.has(chosen[0]) }
  prove if has_untested {
    every other in faults { not hides(other, chosen[0]) }
  }

  Trial { file, faults }
}

// Whether one of the two has yet to be passed, and the other would hide it.
fn Coverage.clash(self, a: Fault, b: Fault) -> Bool {
  (hides(a, b) and @passes(b) == 0) or (hides(b, a) and @passes(a) == 0)
}

// Whether `fault` is the one part of `combination` that isn't chosen yet.
fn completes(combination: [Fault], chosen: [Fault], fault: Fault) -> Bool {
  claim if chosen.is_empty() and trials.is_in_order(combination) {
    result == (combination == [fault])
  }

  combination.has(fault) and combination.all(part => part == fault or chosen.has(part))
}
