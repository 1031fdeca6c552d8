// A failure, and the search for fewer faults that still cause one. The search never guesses. It
// only proposes trials, and a finding gets smaller when it's handed a run that failed.
//
// A search gives smaller trials until none is left, and then reruns the smallest failure. If the
// client fails that, it's reproduced. If it passes, that failure was a stray, and the search goes
// back to the trial that started it. Only a pass of that trial ends the search as unconfirmed.
import server/store
import ./runs { Mistake, Run }
import ./trials { Fault, Trial }

pub type Finding {
  pub readonly found_in: Trial,  // the trial whose failure started the search
  pub readonly run: Run,         // the latest run that failed

  // Every trial that the client has passed in this search. Most are smaller than the one in `run`,
  // but that one is here too once it has passed its rerun, and nothing else marks it as a stray.
  pub readonly passed: List<Trial> = [],
}
  claim @run.has_failed()

pub Finding is store.Row

pub fn Finding.new(run: Run) -> Finding {
  proved require run.has_failed()

  claim identical(result.run, run) and result.passed.is_empty()
  claim result.found_in == run.download.trial

  Finding { found_in: run.trial(), run }
}

// The smallest failure, which is the trial of the latest run that failed. It may be a stray.
pub fn Finding.trial(self) -> Trial {
  claim result == @run.download.trial

  @run.trial()
}

pub fn Finding.mistake(self) -> Mistake {
  claim @run.verdict is some(:failed(mistake)) and result == mistake

  some(:failed(mistake)) = @run.verdict else panic("a finding's run has failed")
  mistake
}

// The same file, with just the faults at positions `start..stop`.
fn keeping(trial: Trial, start: Size, stop: Size) -> Trial {
  require start <= stop <= trial.faults.size

  Trial { file: trial.file, faults: trial.faults[start..stop] }
}

fn without(trial: Trial, position: Size) -> Trial {
  require position < trial.faults.size

  claim result.file == trial.file and result.faults.size == trial.faults.size - 1
  claim every at, fault in result.faults {
    fault == trial.faults[if at < position { at } else { at + 1 }]
  }

  Trial { file: trial.file, faults: trial.faults[..position] + trial.faults[position + 1..] }
}

// Whether the client has passed with each one of the faults left out.
pub fn Finding.is_minimal(self) -> Bool {
  every position in 0..@trial().faults.size { @passed.has(without(@trial(), position)) }
}

// The same in a partner's words, which don't rest on `without`.
pub proof fn every_fault_is_needed(finding: Finding, left_out: Fault) {
  require finding.is_minimal() and finding.trial().faults.has(left_out)

  claim any smaller in finding.passed {
    is_part_of(smaller, finding.trial())
      and smaller.faults.size == finding.trial().faults.size - 1
      and not smaller.faults.has(left_out)
  }

  if finding.trial().faults.find(left_out) is some(position) {
    spec smaller = without(finding.trial(), position)
    prove finding.passed.has(smaller)
  }
}

// Whether `part` has the same file as `whole`, and no fault that `whole` lacks.
spec fn is_part_of(part: Trial, whole: Trial) -> Bool {
  part.file == whole.file and every fault in part.faults { whole.faults.has(fault) }
}

// The trial that the search gives next.
pub fn Finding.next_trial(self) -> Trial { @next_candidate() else @standing_failure() }

// The smaller trial to run next, or none when there's none left.
pub fn Finding.next_candidate(self) -> Trial? {
  claim if result is none { @is_minimal() }
  claim if result is some(candidate) { @is_candidate(candidate) }

  // Shortcuts come first: the last fault sent, all the faults sent, and then each half.
  trial = @trial()
  size = trial.faults.size
  sent = @run.download.faults_sent
  for (start, stop) in [(max(sent - 1, 0), sent), (0, sent), (0, size / 2), (size / 2, size)] {
    candidate = keeping(trial, start, stop)
    if candidate.faults.size < size and not @passed.has(candidate) { return candidate }
  }

  for position in 0..size {
    candidate = without(trial, position)
    if not @passed.has(candidate) { return candidate }
  }

  none
}

// A trial that the client has failed, and hasn't passed since. That's the smallest failure, or the
// trial that started the search if the smallest was a stray.
pub fn Finding.standing_failure(self) -> Trial {
  claim result == if @passed.has(@run.download.trial) { @found_in } else { @run.download.trial }

  if @passed.has(@trial()) { @found_in } else { @trial() }
}

// Whether a run of this trial shows whether the smallest failure repeats.
pub fn Finding.is_rerun(self, trial: Trial) -> Bool {
  @next_candidate() is none and trial == @trial()
}

// This is why a search ends. A trial has at most 63 smaller parts, and one that's passed is never a
// candidate again. Between passes, each failed candidate has fewer faults than the one before.
pub spec fn Finding.is_candidate(self, trial: Trial) -> Bool {
  is_part_of(trial, @trial())
    and trial.faults.size < @trial().faults.size
    and not @passed.has(trial)
}

pub type Ending = reproduced | unconfirmed

// What one run of a search has shown.
pub data Step {
  stray: Finding?,  // the smallest failure, if the client has just passed its rerun
  ending: Ending?,  // none if the search goes on
}

// Takes in a run of the search. Any failure will do, even for another reason than the first.
pub fn Finding.record(edit self, run: Run) -> Step {
  claim follows(old self, run, self)

  // The search only ever narrows.
  claim if run.verdict is not none and (old self).is_candidate(run.trial()) {
    every trial: Trial {
      if @is_candidate(trial) { (old self).is_candidate(trial) and trial != run.trial() }
    }
  }

  is_rerun = @is_rerun(run.trial())
  var step = Step { stray: none, ending: none }
  if run.has_failed() {
    if is_rerun { step.ending = :reproduced }
    @run = run
  } else if run.has_passed() {
    if is_rerun { step.stray = self }
    if run.trial() == @found_in { step.ending = :unconfirmed }
    @passed.push(run.trial())
  }

  step
}

// Whether `after` is what a search becomes with this run. With no search under way, a failure
// starts one.
pub spec fn follows(before: Finding?, run: Run, after: Finding) -> Bool {
  earlier = before
    else return run.has_failed()
      and after.run == run
      and after.found_in == run.trial()
      and after.passed.is_empty()
  after.found_in == earlier.found_in
    and after.run == (if run.has_failed() { run } else { earlier.run })
    and after.passed
      == if run.has_passed() { earlier.passed + [run.trial()] } else { earlier.passed }
}
