import ./clients { Client }
import ./helpers { judged, numbered, play, trial_of }

// Shrinks a failure of the trial. Returns the finding, and the trials that were run after the
// first.
fn shrink(trial: Trial, run_trial: fn(Trial) -> Run) -> (Finding, List<Trial>) {
  first = run_trial(trial)
  if not first.has_failed() { panic("the first run has to fail") }
  var finding = Finding(first), tried = List<Trial>()
  while finding.next_candidate() is some(candidate) {
    tried.push(candidate)
    _ = finding.record(run_trial(candidate))
  }

  (finding, tried)
}

test "a failure that follows its cause at once takes two more runs" {
  (finding, tried) = shrink(numbered(819_11_24_32_41_53_54), trial => {
    var run = Run(trial)
    play(edit run, Client([:trusts_checks]))
    run
  })

  expect tried == [numbered(819_32), numbered(819)]
  expect finding.trial() == numbered(819_32) and finding.mistake() is :skipped_piece(_, _)
}

test "a bug that needs several faults shrinks to exactly those" {
  trial = numbered(819_11_24_32_41_53_54)
  mask = each(0..64)
  needed =
    List.filled_by(6, at => at).filter(at => (mask >> at) & 1 == 1).map(at => trial.faults[at])
  (finding, _) =
    shrink(trial, it => judged(it, passes: not needed.all(fault => it.faults.has(fault))))
  expect finding.trial().faults == needed and finding.found_in == trial
}

test "however erratic the client, the search ends on a trial that it failed" (
  faults: List<Fault>,
  failures: [Bool; 64],
) {
  var failed = List<Trial>(), runs = 0
  (finding, tried) = shrink(trial_of(819, faults), trial => {
    passes = runs > 0 and not failures[runs]
    runs += 1
    if not passes { failed.push(trial) }
    judged(trial, passes)
  })

  expect finding.trial() == failed.last()
  expect tried.all(trial => trial.file == 819 and tried.count(other => other == trial) == 1)
  for left_out in finding.trial().faults {
    smaller = Trial { file: 819, faults: finding.trial().faults.filter(fault => fault != left_out) }
    expect tried.has(smaller) and not failed.has(smaller)
  }
}

test "a stray is given back, and only the first trial's pass or second failure ends the search" {
  (first, smaller) = (numbered(819_54), numbered(819))
  var finding = Finding(judged(first, passes: false))
  expect finding.next_trial() == smaller
  expect finding.record(judged(smaller, passes: false)) == Step { stray: none, ending: none }

  stray = copy finding
  expect finding.next_trial() == smaller
  expect finding.record(judged(smaller, passes: true)) == Step { stray, ending: none }
  expect finding.trial() == smaller and finding.next_trial() == first

  if each(true, false) {
    expect finding.record(judged(first, passes: true)) == Step { stray: none, ending: :unconfirmed }
  } else {
    expect finding.record(judged(first, passes: false)) == Step { stray: none, ending: none }
    expect finding.record(judged(first, passes: false)) == Step { stray: none, ending: :reproduced }
  }
}
