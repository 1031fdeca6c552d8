// A failure, and the search for fewer faults that still cause one. The search never guesses. It
// only proposes trials, and a finding gets smaller when it's handed a run that failed.
import server/store
import ./runs { Mistake, Run }
import ./trials { Fault, Trial }

pub type Finding {
  pub readonly found_in: Trial,
  pub readonly run: Run,                  // the failed run with the fewest faults
  pub readonly passed: List<Trial> = [],  // smaller trials that the client got through
}
  claim @run.has_failed()

pub Finding is store.Row

pub fn Finding.new(run: Run) -> Finding {
  proved require run.has_failed()

  claim identical(result.run, run) and result.passed.is_empty()

  Finding { found_in: run.trial(), run }
}

pub fn Finding.trial(self) -> Trial { @run.trial() }

pub fn Finding.mistake(self) -> Mistake {
  some(:failed(mistake)) = @run.verdict else panic("a finding's run has failed")
  mistake
}

// The same file, with just the faults at positions `start..stop`.
fn keeping(trial: Trial, start: Size, stop: Size) -> Trial {
  require start <= stop <= trial.faults.size

  Trial { file: trial.file, faults: trial.faults[start..stop] }
}

fn without(trial: Trial, position: Size) -> Trial {
  require position < trial.faults.size

  claim result.file == trial.file and result.faults.size == trial.faults.size - 1
  claim every at, fault in result.faults {
    fault == trial.faults[if at < position { at } else { at + 1 }]
  }

  Trial { file: trial.file, faults: trial.faults[..position] + trial.faults[position + 1..] }
}

// Whether the client has passed with each one of the faults left out.
pub fn Finding.is_minimal(self) -> Bool {
  every position in 0..@trial().faults.size { @passed.has(without(@trial(), position)) }
}

// The smaller trial to run next, or none when the search is over.
pub fn Finding.next_candidate(self) -> Trial? {
  claim if result is none { @is_minimal() }
  claim if result is some(candidate) {
    candidate.faults.size < @trial().faults.size and not @passed.has(candidate)
  }

  // Shortcuts come first: the last fault sent, all the faults sent, and then each half.
  trial = @trial()
  size = trial.faults.size
  sent = @run.download.faults_sent
  for (start, stop) in [(max(sent - 1, 0), sent), (0, sent), (0, size / 2), (size / 2, size)] {
    candidate = keeping(trial, start, stop)
    if candidate.faults.size < size and not @passed.has(candidate) { return candidate }
  }

  for position in 0..size {
    candidate = without(trial, position)
    if not @passed.has(candidate) { return candidate }
  }

  none
}

// Takes in the run of a candidate. Any failure will do, even for another reason than the first.
pub fn Finding.record(edit self, run: Run) {
  claim identical(@run, if run.has_failed() { run } else { old @run })
  claim @passed == if run.has_passed() { old @passed + [run.trial()] } else { old @passed }

  if run.has_failed() { @run = run }
  if run.has_passed() { @passed.push(run.trial()) }
}
