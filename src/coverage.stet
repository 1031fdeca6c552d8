// Which pairs of fault and stage a client has got through, and the choice of its next trial.
import random
import server/store
import ./runs { Run }
import ./trials { Fault, Trial, all_faults, max_faults }

// For each fault's code, how many passed runs had that fault. A failed run counts for nothing,
// because one bug may have hidden another.
pub type Coverage { passes_by_code: Map<Int, Size> = Map() }

pub Coverage is store.Row

pub fn Coverage.new() -> Coverage { Coverage {} }

pub fn Coverage.passes(self, fault: Fault) -> Size { @passes_by_code.get(fault.code()) else 0 }

pub fn Coverage.record(edit self, run: Run) {
  if not run.has_passed() { return }
  for fault in run.faults_sent() { @passes_by_code[fault.code()] = @passes(fault) + 1 }
}

// Fills a trial with the least tested faults. The seed picks the file and breaks ties, so once
// everything is covered, later trials still bring new files and new combinations.
//
// It avoids every combination of faults in `known_failures`, which would only find the same bug
// again and hide the others.
pub fn Coverage.choose(self, seed: Int, known_failures: [List<Fault>] = []) -> Trial {
  var rng = random.new(seed), ranked = all_faults, chosen = List<Fault>()
  file = rng.between(100, 999)
  rng.shuffle(edit ranked)
  ranked.sort_by(fault => @passes(fault))

  for fault in ranked {
    if chosen.size == max_faults { break }
    if not known_failures.any(known => completes(known, chosen, fault)) { chosen.push(fault) }
  }

  Trial { file, faults: all_faults.filter(fault => chosen.has(fault)) }
}

// Whether `fault` is the one part of `combination` that isn't chosen yet.
fn completes(combination: [Fault], chosen: [Fault], fault: Fault) -> Bool {
  combination.has(fault) and combination.all(part => part == fault or chosen.has(part))
}
