// Which pairs of fault and stage a client has got through, and the choice of its next trial.
import random
import server/store
import ./runs { Run }
import ./trials { Fault, Trial, all_faults, max_faults }

// For each fault's code, how many passed runs had that fault. A failed run counts for nothing,
// because one bug may have hidden another.
pub type Coverage { passes_by_code: Map<Int, Size> = Map() }

pub Coverage is store.Row

pub fn Coverage.new() -> Coverage { Coverage {} }

pub fn Coverage.passes(self, fault: Fault) -> Size { @passes_by_code.get(fault.code()) else 0 }

pub fn Coverage.record(edit self, run: Run) {
  if not run.has_passed() { return }
  for fault in run.faults_sent() { @passes_by_code[fault.code()] = @passes(fault) + 1 }
}

// Fills a trial with the least tested faults. The seed picks the file and breaks ties, so once
// everything is covered, later trials still bring new files and new combinations.
pub fn Coverage.choose(self, seed: Int) -> Trial {
  var rng = random.new(seed), ranked = all_faults
  file = rng.between(100, 999)
  rng.shuffle(edit ranked)
  ranked.sort_by(fault => @passes(fault))

  chosen = ranked.first_items(max_faults)
  Trial { file, faults: all_faults.filter(fault => chosen.has(fault)) }
}
