import ./downloads { Download }
import ./helpers { finish, numbered, trial_of }
import ./trials { Fault, all_faults }
import ./witnesses { judged_sightings, sightings_of }

fn Campaign.total_steering_count(self) -> Int {
  all_faults.sum(fault => @coverage.steering_count(fault))
}

test "the next trial stays the same until it has a verdict" {
  var campaign = Campaign()
  first = campaign.next()
  _ = campaign.answer(first.serial, :get(none))
  expect campaign.next() == first

  finish(edit campaign, passes: true)
  second = campaign.next()
  expect second.serial == 2 and second.trial != first.trial
  expect second.trial.faults.all(fault => campaign.coverage.steering_count(fault) == 0)
}

test "a verdict that's asked for again is counted once" {
  var campaign = Campaign()
  _ = campaign.next()
  finish(edit campaign, passes: true)
  finish(edit campaign, passes: true)
  expect campaign.total_steering_count() == 6
}

test "a replay teaches the campaign nothing" {
  var campaign = Campaign()
  _ = campaign.replay(numbered(819_11))
  finish(edit campaign, passes: each(true, false))
  expect campaign.total_steering_count() == 0 and campaign.next().trial.faults.size == 6
}

// Runs the next trial for a client that fails whenever it meets all the faults of one of its bugs.
// Returns the trial, and whether the client passed.
fn Campaign.take_turn(edit self, bugs: [List<Fault>]) -> (Trial, Bool) {
  trial = @next().trial
  passes = not bugs.any(bug => bug.all(fault => trial.faults.has(fault)))
  finish(edit self, passes)
  (trial, passes)
}

fn Campaign.reproduced_faults(self) -> List<Text> {
  @reproductions.map(finding => finding.trial().faults_label()).sorted()
}

test "bugs that hide one another are all found, and the other pairs are all passed" {
  bugs = [819_22, 819_32, 819_52, 819_41].map(number => numbered(number).faults)
  var campaign = Campaign()
  for _ in 0..60 { _ = campaign.take_turn(bugs) }

  expect campaign.reproduced_faults()
    == ["cut@resume", "damage@first", "damage@last", "damage@middle"]
  expect all_faults.count(fault => campaign.coverage.has_reportable_pass(fault)) == 16
}

// Runs the next trial for a client whose requests are all right, but which spoils its copy of the
// file whenever it meets one of these faults. Only a new version rids it of the spoiled copy.
fn Campaign.take_spoiling_turn(edit self, weaknesses: [Fault]) {
  var download = Download(@next().trial), spoiled_version: Int? = none
  while not download.is_complete() {
    if download.reply_to(none).fault is some(fault) and weaknesses.has(fault) {
      spoiled_version = download.version()
    }
  }

  finish(edit self, passes: spoiled_version != download.version())
}

// Runs such a client's campaign until no pair is untested.
fn expect_all_found(weaknesses: [Fault]) {
  var campaign = Campaign()
  for _ in 0..200 {
    campaign.take_spoiling_turn(weaknesses)
    expect weaknesses.all(fault => campaign.coverage.steering_count(fault) == 0)

    found = campaign.reproductions.map(finding => finding.trial().faults)
    if all_faults.all(fault => campaign.coverage.has_reportable_pass(fault) or found.has([fault])) {
      return
    }
  }

  panic("some pairs were never tested")
}

test "a fault that spoils the client's file is found, and never counted as passed" {
  expect_all_found([each(all_faults)])
}

test "several faults that spoil one client's file are all found" (weaknesses: [Fault; 3]) {
  set_time_limit(5m)
  expect_all_found(weaknesses)
}

test "later trials find a bug that needs two faults together" {
  var campaign = Campaign()
  for _ in 0..100 { _ = campaign.take_turn([numbered(819_21_53).faults]) }
  expect campaign.reproduced_faults() == ["cut@first,replace@last"]
}

test "once every pair is covered, trials still bring new files and new combinations" {
  var campaign = Campaign()
  for _ in 0..38 { _ = campaign.take_turn([]) }

  later = List.filled_by(40, _ => {
    _ = campaign.replay(numbered(819))  // This drops the open run, to save downloading it.
    campaign.next().trial
  })

  expect Set.of(later.map(trial => trial.file)).size >= 35
  expect Set.of(later.map(trial => trial.faults_label())).size >= 20
}

test "a client that fails with no faults gets that one reproduction" {
  var campaign = Campaign()
  for _ in 0..12 { _ = campaign.take_turn([[]]) }
  expect campaign.reproduced_faults() == ["none"] and campaign.total_steering_count() == 0
}

test "a candidate that's dropped for a replay is given again, and isn't reported" {
  var campaign = Campaign()
  (failed, _) = campaign.take_turn([[]])
  candidate = campaign.next().trial
  _ = campaign.replay(candidate)
  finish(edit campaign, passes: false)

  expect campaign.next().trial == candidate
  expect campaign.shrinking?.trial() == failed and campaign.reproductions.is_empty()
}

test "a replay of the smallest failure doesn't stand in for its rerun" {
  var campaign = Campaign()
  while campaign.take_turn([[]]).0.faults.size > 0 {}
  rerun = campaign.next().trial
  _ = campaign.replay(rerun)
  finish(edit campaign, passes: each(true, false))

  expect campaign.next().trial == rerun and campaign.shrinking?.trial() == rerun
  expect campaign.reproductions.is_empty() and campaign.unconfirmed.is_empty()
}

test "a failed rerun ends the search, even if it fails at another point than before" {
  var campaign = Campaign()
  first = campaign.next().trial
  _ = campaign.take_turn([first.faults])
  while campaign.next().trial != first { _ = campaign.take_turn([]) }

  // If a first failure came this early, the search would try these two faults by themselves.
  for _ in 0..2 { _ = campaign.answer(campaign.serial, :get(none)) }
  _ = campaign.answer(campaign.serial, :give_up)
  expect campaign.shrinking is none and campaign.reproduced_faults() == [first.faults_label()]
}

test "an unconfirmed failure doesn't count toward the quota, and later trials don't avoid it" {
  var campaign = Campaign()
  suspect = numbered(819_54).faults
  _ = campaign.take_turn([suspect])
  while campaign.next().trial != campaign.shrinking?.trial() { _ = campaign.take_turn([suspect]) }
  while campaign.shrinking is not none { _ = campaign.take_turn([]) }
  expect campaign.unconfirmed.map(finding => finding.trial().faults) == [suspect]
  expect campaign.coverage.has_reportable_pass(suspect[0])
  expect campaign.next(quota: 1) succeeds

  // That pair has been passed, so it comes again only once the others have.
  later = List.filled_by(45, _ => campaign.take_turn([]).0)
  expect later.any(trial => trial.faults.has(suspect[0]))
}

test "each new trial tests an untested form while there is one, and each finding was failed" (
  causes: [(Fault, Fault?); 3],
) {
  set_time_limit(5m)
  bugs = causes.map(((one, other)) => trial_of(819, [one, other else one]).faults)
  var campaign = Campaign(), failed = List<Trial>()
  var untested = all_faults.flat_map(fault => sightings_of(fault))
  for _ in 0..16 {
    was_shrinking = campaign.shrinking is not none
    (trial, passes) = campaign.take_turn(bugs)
    tested = judged_sightings(trial)
    expect was_shrinking or untested.is_empty() or tested.any(it => untested.has(it))

    if not passes { failed.push(trial) }
    if passes and trial.faults.size == 1 { untested.retain(it => not tested.has(it)) }
    for finding in campaign.reproductions {
      expect failed.has(finding.trial()) and bugs.has(finding.trial().faults)
      untested.retain(it => not finding.trial().faults.has(it.fault))
    }
  }
}

test "a campaign stops choosing trials at its quota of reproductions" {
  var campaign = Campaign()
  while campaign.reproductions.size < 2 {
    trial = campaign.next(quota: 2).trial
    finish(edit campaign, passes: trial.faults.size < 3)
  }

  expect campaign.next(quota: 2) fails :full
  expect campaign.replay(numbered(819)).trial == numbered(819)
}

fn rechecking(numbers: [Int]) -> Campaign { Campaign(numbers.map(number => numbered(number))) }

fn Campaign.outcomes(self) -> List<rechecks.Outcome> { @rechecks.entries.map(it => it.outcome) }

// Expects this trial to be the next, and passes or fails it.
fn Campaign.expect_turn(edit self, number: Int, passes: Bool) {
  expect @next().trial.number() == number
  finish(edit self, passes)
}

test "the entries come first and in order, and their passes count toward the pairs" {
  var campaign = rechecking([819_54, 819_22, 819])
  for at, number in [819_54, 819_22, 819] {
    expect campaign.outcomes()[at..].all(outcome => outcome is :untested)
    campaign.expect_turn(number, passes: true)
  }

  expect campaign.outcomes() == [:passed, :passed, :passed]
  expect all_faults.filter(fault => campaign.coverage.has_reportable_pass(fault))
    == numbered(819_22_54).faults
  expect campaign.next().trial.faults.size == 6
}

test "an entry that fails is untested until its search ends, and the last run settles it" {
  var campaign = rechecking([819_22_54, 819_41])
  for (number, passes) in [(819_22_54, false), (819_54, false), (819, true)] {
    campaign.expect_turn(number, passes)
    expect campaign.outcomes() == [:untested, :untested]
  }

  passes = each(true, false)
  campaign.expect_turn(819_54, passes)
  if passes {
    expect campaign.outcomes() == [:untested, :untested]
    campaign.expect_turn(819_22_54, passes: true)
  }

  expect campaign.outcomes() == [if passes { :unconfirmed } else { :failed }, :untested]
  expect (campaign.reproductions + campaign.unconfirmed).map(finding => finding.found_in)
    == [numbered(819_22_54)]
  expect campaign.next().trial == numbered(819_41)
}

test "an entry with the faults of a reproduction is still given, and fails without adding one" {
  var campaign = rechecking([819_54, 287_54])
  for file in [819, 287] {
    campaign.expect_turn(file * 100 + 54, passes: false)
    campaign.expect_turn(file, passes: true)
    campaign.expect_turn(file * 100 + 54, passes: false)
  }

  expect campaign.outcomes() == [:failed, :failed]
  expect campaign.reproductions.map(finding => finding.trial()) == [numbered(819_54)]
}

test "an entry's number in another entry's search neither settles it nor changes its result" {
  var campaign = rechecking([819_54, 819_22_54, 819])
  campaign.expect_turn(819_54, passes: true)
  for (number, passes) in [(819_22_54, false), (819_54, false), (819, true), (819_54, false)] {
    campaign.expect_turn(number, passes)
  }

  expect campaign.outcomes() == [:passed, :failed, :untested]
  for _ in 0..2 { campaign.expect_turn(819, passes: false) }
  expect campaign.outcomes() == [:passed, :failed, :failed]
}

test "a replay doesn't settle an entry, and a recheck that it drops is given again" {
  var campaign = rechecking([819_54])
  dropped = campaign.next()
  _ = campaign.replay(dropped.trial)
  finish(edit campaign, passes: each(true, false))

  expect campaign.outcomes() == [:untested] and campaign.shrinking is none
  expect campaign.next() == Assignment { serial: 3, trial: dropped.trial }
}

test "a recheck's verdict that's asked for again doesn't settle the next entry" {
  var campaign = rechecking([819_54, 819_22])
  campaign.expect_turn(819_54, passes: true)
  finish(edit campaign, passes: true)
  expect campaign.outcomes() == [:passed, :untested]
}

fn Campaign.listed_numbers(self) -> List<Int> { @list_to_follow().map(trial => trial.number()) }

test "the list to follow has the reproductions, the search's smallest failure and the old list" {
  var campaign = rechecking([819_11, 819_22_54, 819_41, 287_21_33])
  campaign.expect_turn(819_11, passes: true)
  while campaign.rechecks.due() != numbered(287_21_33) {
    _ = campaign.take_turn([numbered(819_54).faults, numbered(819_41).faults])
  }

  for number in [287_21_33, 287_33] { campaign.expect_turn(number, passes: false) }
  expect campaign.listed_numbers() == [819_54, 819_41, 287_33, 819_11, 819_22_54, 287_21_33]
}

test "an unconfirmed failure or a failed replay adds nothing to the list" {
  var campaign = Campaign()
  for _ in 0..2 { _ = campaign.answer(campaign.next().serial, :give_up) }
  campaign.expect_turn(641, passes: true)
  expect campaign.listed_numbers() == [641131421314254]  // Its failure still stands.

  campaign.expect_turn(641131421314254, passes: true)
  _ = campaign.replay(numbered(819_54))
  finish(edit campaign, passes: false)
  expect campaign.unconfirmed.size == 1 and campaign.listed_numbers() == []
}

test "a list holds 200, and is refused when one more can't be dropped" {
  numbers = List.filled_by(200, at => (700 + at) * 100 + 54)
  var campaign = rechecking(numbers)
  expect campaign.listed_numbers() == numbers

  passed = each(0, 1, 2)
  for number in numbers[..passed] { campaign.expect_turn(number, passes: true) }
  for _ in 0..3 { _ = campaign.take_turn([[]]) }
  if passed == 0 {
    expect campaign.list_to_follow() fails :full
  } else {
    expect campaign.listed_numbers() == [700 + passed] + numbers[..passed - 1] + numbers[passed..]
  }
}

test "a campaign gives all its entries before it's full" {
  var campaign = rechecking([819_54, 819_22])
  while campaign.rechecks.due() is not none {
    finish(edit campaign, passes: campaign.next(quota: 2).trial.faults.is_empty())
  }

  expect campaign.outcomes() == [:failed, :failed]
  expect campaign.next(quota: 2) fails :full
}

test "an added trial goes last, and one that's listed already keeps its place and its result" {
  var campaign = rechecking([819_54, 819_22])
  campaign.expect_turn(819_54, passes: true)
  expect campaign.recheck(numbered(287)) == Recheck { trial: numbered(287), outcome: :untested }

  earlier = copy campaign
  for at, number in [819_54, 819_22, 287] {
    expect campaign.recheck(numbered(number)) == earlier.rechecks.entries[at]
  }

  expect campaign == earlier and campaign.outcomes() == [:passed, :untested, :untested]
  expect campaign.listed_numbers() == [819_54, 819_22, 287]
}

test "a run that's open when a trial is added doesn't settle it, even if it's of that trial" {
  var campaign = Campaign()
  open = campaign.next()
  added = each(open.trial, numbered(819))
  _ = campaign.recheck(added)
  expect campaign.next() == open

  finish(edit campaign, passes: true)
  expect campaign.outcomes() == [:untested] and campaign.total_steering_count() == 6
  campaign.expect_turn(added.number(), passes: true)
  expect campaign.outcomes() == [:passed]
}

test "a search doesn't settle a trial that's added at any point during it" {
  var campaign = Campaign()
  (added_at, is_open, passes) = (each(0..3), each(true, false), each(true, false))
  for at, number in [641131421314254, 641, 641] {
    if is_open or at == 0 { _ = campaign.next() }
    if at == added_at { _ = campaign.recheck(numbered(641)) }
    expect campaign.next().trial.number() == number
    if at < 2 { _ = campaign.answer(campaign.serial, :give_up) }
  }

  finish(edit campaign, passes)
  if passes { campaign.expect_turn(641131421314254, passes: true) }
  expect campaign.shrinking is none and campaign.outcomes() == [:untested]
  campaign.expect_turn(641, passes: true)
  expect campaign.outcomes() == [:passed]
}

test "a trial that's added during an entry's turn doesn't keep that entry from being settled" {
  var campaign = Campaign()
  _ = campaign.recheck(numbered(819))
  for number in [287, 417] {
    _ = campaign.next()
    _ = campaign.recheck(numbered(number))
    campaign.expect_turn(819, passes: false)
  }

  expect campaign.outcomes() == [:failed, :untested, :untested]
}

test "a list of 200 takes no new trial, even if some were passed" {
  var campaign = rechecking(List.filled_by(199, at => 100 + at))
  campaign.expect_turn(100, passes: true)
  expect campaign.recheck(numbered(299)) succeeds

  earlier = copy campaign
  expect campaign.recheck(numbered(300)) fails :full
  expect campaign.recheck(numbered(100)).outcome is :passed
  expect campaign == earlier
}

test "a campaign at its quota of reproductions still gives an added trial, and shrinks it" {
  var campaign = rechecking([819_54])
  while campaign.rechecks.due() is not none { _ = campaign.take_turn([numbered(819_54).faults]) }
  expect campaign.next(quota: 1) fails :full

  _ = campaign.recheck(numbered(819_22))
  for number in [819_22, 819, 819_22] {
    expect campaign.next(quota: 1).trial.number() == number
    finish(edit campaign, passes: number == 819)
  }

  expect campaign.outcomes() == [:failed, :failed] and campaign.reproductions.size == 2
  expect campaign.next(quota: 1) fails :full
}

// Runs a campaign until no entry or pair is untested, for a client that can't take three faults.
fn Campaign.cover_with_limit(edit self) {
  while @shrinking is not none
      or @rechecks.due() is not none
      or not all_faults.all(fault => @coverage.has_reportable_pass(fault)) {
    finish(edit self, passes: @next().trial.faults.size < 3)
  }
}

test "entries, replays and dropped runs don't use up the trials that show a limit" {
  set_time_limit(120s)
  var campaign = rechecking(List.filled_by(combined_trials, at => 819 + at))
  while campaign.rechecks.due() is not none { _ = campaign.take_turn([]) }
  for _ in 0..combined_trials {
    _ = campaign.next()
    _ = campaign.replay(numbered(819_11_22))
    finish(edit campaign, passes: true)
  }

  campaign.cover_with_limit()
  expect not campaign.reproductions.is_empty()
}

test "following a campaign again and again doesn't pile up reproductions of one limit" {
  set_time_limit(120s)
  var campaign = Campaign()
  for _ in 0..3 {
    campaign = Campaign(campaign.list_to_follow())
    campaign.cover_with_limit()
    expect 0 < campaign.reproductions.size <= combined_trials
  }
}

const six_faults = 819_11_24_32_41_53_54

test "whichever runs of a search are strays, a real bug is reproduced" (
  causes: [Bool; 6],
  strays: Set<u8>,
) {
  set_time_limit(5m)
  faults = numbered(six_faults).faults
  bug = faults.filter(fault => faults.find(fault) is some(at) and causes[at])
  var campaign = rechecking([six_faults]), strayed = Set<Trial>()
  while campaign.rechecks.due() is not none {
    trial = campaign.next().trial
    is_stray = strays.any(run => run % 16 == campaign.serial) and strayed.add(trial)
    finish(edit campaign, passes: not is_stray and not bug.all(fault => trial.faults.has(fault)))
  }

  expect campaign.outcomes() == [:failed]
  expect campaign.reproductions.map(finding => finding.trial().faults) == [bug]
}

test "a search ends, even if the client fails everything but the reruns of smaller trials" {
  var campaign = rechecking([six_faults]), passed = Set<Trial>()
  while campaign.rechecks.due() is some(entry) {
    trial = campaign.next().trial
    expect not passed.has(trial) and campaign.serial <= 64 * 8

    passes = trial != entry and campaign.shrinking?.trial() == trial
    if passes { passed.add(trial) }
    finish(edit campaign, passes)
  }

  expect passed.size == 63 and campaign.reproduced_faults() == [numbered(six_faults).faults_label()]
}
