import ./helpers { judged, numbered, trial_of }

fn Coverage.untested(self) -> List<Fault> { all_faults.filter(fault => @passes(fault) == 0) }

test "four passed trials cover all twenty pairs" {
  var coverage = Coverage()
  for seed in 1..=4 { coverage.record(judged(coverage.choose(seed), passes: true)) }
  expect all_faults.size == 20 and coverage.untested() == []
}

test "a run that failed or hasn't ended covers nothing" {
  var coverage = Coverage()
  coverage.record(judged(numbered(819_11_22), passes: false))
  coverage.record(Run(numbered(819_11_22)))
  expect coverage.untested() == all_faults
}

test "a trial has as many untested pairs as fit" (passed: List<List<Fault>>, seed: Int) {
  var coverage = Coverage()
  for faults in passed { coverage.record(judged(trial_of(819, faults), passes: true)) }

  untested = coverage.untested()
  expect untested
    == all_faults.filter(fault => not passed.any(faults => faults.first_items(6).has(fault)))
  expect coverage.choose(seed).faults.count(fault => untested.has(fault)) == min(untested.size, 6)
}
