import ./helpers { judged, judged_faults, numbered, trial_of }
import ./witnesses { judged_sightings, sightings_of }

fn Coverage.untested(self) -> List<Fault> {
  all_faults.filter(fault => not @has_reportable_pass(fault))
}

test "28 passed trials of one fault each cover all twenty pairs, and combinations cover none" {
  var coverage = Coverage()
  for seed in 0..12 { coverage.record(judged(coverage.choose(seed), passes: true)) }
  expect coverage.untested() == all_faults
    and all_faults.all(fault => coverage.steering_count(fault) > 0)

  for seed in 0..28 {
    coverage.record(judged(coverage.choose(seed, isolate: true), passes: true))
  }

  expect all_faults.size == 20 and coverage.untested() == []
}

test "a run that failed or hasn't ended covers nothing" {
  var coverage = Coverage()
  coverage.record(judged(numbered(819_11_22), passes: false))
  coverage.record(Run(numbered(819_11_22)))
  expect coverage == Coverage()
}

// Unlike file 819, it changes its size when it's replaced.
const small_even_file = 282

test "a trial tests as many new faults as fit" (passed: List<List<Fault>>, seed: Int) {
  var coverage = Coverage()
  earlier = passed.flat_map(faults => [trial_of(819, faults), trial_of(small_even_file, faults)])
  for it in earlier { coverage.record(judged(it, passes: true)) }

  alone = earlier.filter(it => it.faults.size == 1).flat_map(it => judged_sightings(it))
  expect coverage.untested()
    == all_faults.filter(fault => not sightings_of(fault).all(it => alone.has(it)))

  untried = all_faults.filter(fault => not earlier.any(it => judged_faults(it).has(fault)))
  trial = coverage.choose(seed)
  included = trial.faults.filter(fault => untried.has(fault))
  expect included.all(fault => judged_faults(trial).has(fault))

  // With one more, the trial would be too long, or a replacement would hide one of them.
  for left_out in untried.filter(fault => not included.has(fault)) {
    wanted = included + [left_out]
    expect not wanted.all(fault => judged_faults(trial_of(819, wanted)).has(fault))
  }
}

test "a trial never has all the faults of a known failure" (
  failures: List<(Fault, Fault, Fault)>,
  seed: Int,
) {
  var coverage = Coverage()
  for earlier in 1..=each(0, 7) {
    coverage.record(judged(Trial { ..coverage.choose(earlier), file: 819 }, passes: true))
  }

  // One file can't show every form, so this stands in for the rest of a covered campaign.
  if each(false, true) {
    for fault in all_faults {
      for form in forms.forms_of(fault) { coverage.passed_forms.add((fault, form)) }
    }
  }

  // Besides some at random, it knows of one that's part of the trial that it would have chosen.
  known = failures.map(((a, b, c)) => trial_of(819, [a, b, c]).faults)
    + [copy coverage.choose(seed).faults.first_items(each(1..=6))]
  chosen = coverage.choose(seed, known).faults
  expect not known.any(faults => faults.all(fault => chosen.has(fault)))
}
