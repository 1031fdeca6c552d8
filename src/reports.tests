// These read a report as a partner would, and hold it against the partner's own diary of verdicts.
import random
import ./downloads { Download }
import ./helpers { finish, numbered }
import ./trials { Trial }
import ./witnesses { Sighting, judged_sightings, sightings_in, sightings_of }

// There's no smallest failure just after one was passed.
data Search { original: Trial, smallest: Trial? }

type Partner {
  campaign: Campaign = Campaign(),
  passed: List<Trial> = [],
  failed: List<Trial> = [],
  passed_forms: List<Sighting> = [],
  reported: List<Text> = [],  // the REPRODUCTION lines of the latest report
  search: Search? = none,
  unconfirmed: List<Text> = [],  // a line for every smallest failure that was then passed
  list: List<Trial> = [],
  settled: List<Text> = [],  // the results of the entries whose turns are over
  is_entry_turn: Bool = false,
  gives_up_after: Size? = none,  // how many GETs a failure takes, if it doesn't get the whole file
}

fn partner_rechecking(list: [Trial]) -> Partner { Partner { campaign: Campaign(list), list } }

fn Partner.add(edit self, trial: Trial) {
  @list.push_unique(trial)
  entry = @campaign.recheck(trial)
  expect entry.trial == trial and @says(recheck_line(entry))
  @check_report()
}

// Runs the next trial, with a client that passes or fails it as `passes` says. Any trial in
// `added` goes on the list while that run is open.
fn Partner.take_turn(edit self, passes: fn(Trial) -> Bool, added: Trial? = none) {
  trial = numbered(@campaign.next().trial.number())
  tested = judged_sightings(trial)
  pairs = @lines("PAIR ")
  untested = all_faults.filter(fault => pairs.has("PAIR {fault.label()} untested"))
  if @search is none and @list.get(@settled.size) is some(entry) {
    expect trial == entry
  } else if not untested.is_empty() and @search is none {
    expect tested.any(it => untested.has(it.fault) and not @passed_forms.has(it))
  }

  if @search is none { @is_entry_turn = @settled.size < @list.size }
  if added is some(extra) { @add(extra) }

  has_passed = passes(trial)
  if not has_passed and @gives_up_after is some(gets) {
    for _ in 0..gets { _ = @campaign.answer(@campaign.serial, :get(none)) }
    _ = @campaign.answer(@campaign.serial, :give_up)
  } else {
    finish(edit @campaign, has_passed)
  }

  if has_passed {
    @passed.push(trial)
    if trial.faults.size == 1 { @passed_forms.append(tested) }
  } else {
    @failed.push(trial)
  }

  @follow_search(trial, has_passed)
  @check_report()
}

// A search ends when its smallest failure is failed again, or the trial that started it is passed.
fn Partner.follow_search(edit self, trial: Trial, has_passed: Bool) {
  original = @search?.original else trial
  is_rerun = @search is some(search) and search.smallest == trial
  if is_rerun and has_passed {
    named = "{trial.number()} {trial.faults_label()} {original.number()}"
    @unconfirmed.push("UNCONFIRMED {named} gave_up the client gave up")
    @search = Search { original, smallest: none }
  }

  if has_passed and trial == original {
    @end_turn(if @search is none { "passed" } else { "unconfirmed" })
  } else if not has_passed and is_rerun {
    @end_turn("failed")
  } else if not has_passed {
    @search = Search { original, smallest: trial }
  }
}

fn Partner.end_turn(edit self, result: Str) {
  @search = none
  if @is_entry_turn { @settled.push(result) }
}

fn Partner.says(self, line: Str) -> Bool { report(@campaign).lines().has(line) }

// Takes turns until the first report that says `covered`.
fn Partner.cover(edit self, max_turns: Int, passes: fn(Trial) -> Bool) {
  for _ in 0..max_turns {
    @take_turn(passes)
    if @says("STATUS covered") { return }
  }

  panic("the campaign wasn't covered in {max_turns} trials")
}

fn Partner.lines(self, prefix: Str) -> List<Text> {
  report(@campaign).lines().filter(line => line.starts_with(prefix)).map(line => copy line)
}

fn Partner.check_report(edit self) {
  reported = @lines("REPRODUCTION ")
  expect reported.first_items(@reported.size) == @reported
  @reported = reported

  reproduced = reported.map(line => @check_reproduction(line))
  pairs = all_faults.map(fault => {
    outcome = if reproduced.has([fault]) {
      "failed"
    } else if sightings_of(fault).all(it => @passed_forms.has(it)) {
      "passed"
    } else {
      "untested"
    }

    "PAIR {fault.kind.name}@{fault.stage.name} {outcome}"
  })

  status = if @search is not none {
    "shrinking"
  } else if reproduced.has([]) {
    "blocked"
  } else if @settled.size < @list.size {
    "rechecking"
  } else if pairs.any(line => line.ends_with(" untested")) {
    "exploring"
  } else {
    "covered"
  }

  var body = pairs + reported + @unconfirmed.last_items(20)
  for at, trial in @list {
    body.push("RECHECK {trial.number()} {trial.faults_label()} {@settled.get(at) else "untested"}")
  }

  expect report(@campaign) == "STATUS {status}\n{body.join("\n")}\nEND"
}

// Returns the faults of the line's trial.
fn Partner.check_reproduction(self, line: Str) -> List<Fault> {
  [_, number, faults, original, "gave_up", ..] = line.words().list() else panic("bad line: {line}")
  (trial, found_in) = (trial_named(number), trial_named(original))
  expect @failed.count(it => it == trial) >= 2
  expect @failed.has(found_in) and faults == trial.faults_label()
  expect trial.file == found_in.file and trial.faults.all(fault => found_in.faults.has(fault))
  for left_out in trial.faults {
    expect @passed.has(Trial { ..trial, faults: trial.faults.filter(fault => fault != left_out) })
  }

  trial.faults
}

fn trial_named(word: Str) -> Trial { numbered(word.to_int() else panic("{word} isn't a number")) }

fn has_faults_of(trial: Trial, number: Int) -> Bool {
  numbered(number).faults.all(fault => trial.faults.has(fault))
}

test "a correct client is covered within 40 trials, which show it all 28 forms" {
  var partner = Partner {}
  partner.cover(40, _ => true)
  expect partner.lines("PAIR ").count(line => line.ends_with(" passed")) == 20
  expect Set.of(partner.passed_forms).size == 28
}

test "a client that fails on just one form has failed its pair when it's first covered" {
  set_time_limit(5m)
  weakness = each(all_faults.flat_map(fault => sightings_of(fault)))
  var partner = Partner {}
  partner.cover(100, trial => not sightings_in(trial).has(weakness))
  expect partner.lines("PAIR ").filter(line => not line.ends_with(" passed"))
    == ["PAIR {weakness.fault.label()} failed"]
}

// Starting over after a later fault drops the harm. Doing so after an earlier one can leave the
// client with no pieces to spoil. This client's weakness is hidden by any other fault at all.
test "a client that fails on a form only when it comes alone has failed its pair when covered" {
  set_time_limit(5m)
  weakness = each(all_faults.flat_map(fault => sightings_of(fault)))
  var partner = Partner {}
  partner.cover(100, trial => trial.faults.size > 1 or sightings_in(trial) != [weakness])
  expect partner.lines("PAIR ").filter(line => not line.ends_with(" passed"))
    == ["PAIR {weakness.fault.label()} failed"]
}

test "every reproduction is listed, and only a fault that fails alone is a failed pair" {
  var partner = Partner {}
  for _ in 0..100 {
    partner.take_turn(
      trial => not [819_22, 819_41, 819_21_53].any(bug => has_faults_of(trial, bug))
    )
  }

  expect partner.reported.map(line => copy line.words().list()[2]).sorted()
    == ["cut@first,replace@last", "cut@resume", "damage@first"]
  expect partner.lines("PAIR ").filter(line => not line.ends_with(" passed"))
    == ["PAIR damage@first failed", "PAIR cut@resume failed"]
  expect partner.lines("STATUS ") == ["STATUS covered"]
}

test "a pair that has been passed is failed once it has a reproduction of its own" {
  var partner = Partner {}
  partner.cover(40, _ => true)
  expect partner.lines("PAIR cut@last") == ["PAIR cut@last passed"]

  for _ in 0..12 { partner.take_turn(trial => not has_faults_of(trial, 819_51)) }
  expect partner.lines("PAIR cut@last") == ["PAIR cut@last failed"]
}

test "of 21 failures that didn't repeat, the latest 20 are listed in order" {
  set_time_limit(5m)
  var partner = Partner {}
  for _ in 0..21 {
    partner.take_turn(_ => false)
    while partner.says("STATUS shrinking") { partner.take_turn(_ => true) }
  }

  expect partner.reported.is_empty()
  expect partner.lines("UNCONFIRMED ").map(line => trial_named(line.words().list()[1]))
    == partner.failed[1..]
}

test "however erratic the client, its report agrees with its verdicts" (passes: [Bool; 16]) {
  set_time_limit(5m)
  var partner = Partner {}
  partner.check_report()
  for has_passed in passes { partner.take_turn(_ => has_passed) }
}

test "a report agrees with its verdicts when the entries turn up in one another's searches" (
  passes: [Bool; 16],
) {
  set_time_limit(5m)
  var partner = partner_rechecking([819_54, 819_22_54, 819, 819_22].map(it => numbered(it)))
  partner.check_report()
  for has_passed in passes { partner.take_turn(_ => has_passed) }
}

const addable: List<Int> = [641, 641_54, 641_22_54, 641131421314254]

// Most choices are past the end of `addable` and add nothing, so that new trials get turns too.
type Choice = Int where 0 <= it < 16

test "a report agrees with its verdicts when trials are added between runs and during them" (
  turns: [(Choice, Choice, Bool); 12],
) {
  set_time_limit(5m)
  var partner = Partner {}
  for (before, during, has_passed) in turns {
    if addable.get(before) is some(number) { partner.add(numbered(number)) }
    partner.take_turn(_ => has_passed, added: addable.get(during).map(number => numbered(number)))
  }
}

test "a campaign that has passed every pair isn't covered while an entry is untested" {
  var earlier = Partner {}
  earlier.cover(40, _ => true)

  var partner = partner_rechecking(earlier.passed + [numbered(819)])
  for _ in earlier.passed { partner.take_turn(_ => true) }
  expect partner.lines("PAIR ").all(line => line.ends_with(" passed"))
  expect partner.says("STATUS rechecking")

  partner.take_turn(_ => true)
  expect partner.says("STATUS covered")
}

test "a blocked campaign says so while entries are untested, and still gives them" {
  var partner = partner_rechecking([numbered(819), numbered(819_54)])
  for _ in 0..2 { partner.take_turn(_ => false) }
  expect partner.says("STATUS blocked")
  expect partner.lines("RECHECK ")
    == ["RECHECK 819 none failed", "RECHECK 81954 repeat@last untested"]

  partner.take_turn(_ => true)
  expect partner.says("STATUS blocked") and partner.says("RECHECK 81954 repeat@last passed")
}

// How many GETs a client that resumes has to send for the whole file.
fn gets_needed(trial: Trial) -> Int {
  var download = Download(trial), gets = 0
  while not download.is_complete() {
    _ = download.reply_to(none)
    gets += 1
  }

  gets
}

// For a client that passes every fault alone, but not every trial.
fn expect_limit_is_shown(gives_up_after: Size, is_within_limit: fn(Trial) -> Bool) {
  var partner = Partner { gives_up_after }
  partner.cover(300, is_within_limit)
  expect partner.lines("PAIR ").count(line => line.ends_with(" passed")) == 20
  expect not partner.reported.is_empty()
}

// One fault takes up to four GETs.
test "a client that gives up after some number of GETs is covered, and shown its limit" {
  set_time_limit(5m)
  limit = each(4..=7)
  expect_limit_is_shown(gives_up_after: limit, trial => gets_needed(trial) <= limit)
}

test "a client that gives up at once on some number of faults is covered, and shown its limit" {
  set_time_limit(5m)
  limit = each(2..=6)
  expect_limit_is_shown(gives_up_after: 0, trial => trial.faults.size < limit)
}

// Of ten combinations, how many a client fails.
type Tenths = Int where 1 <= it <= 10

test "whichever combinations a client fails, the pairs that it passes alone are passed" (
  seed: Int,
  tenths: Tenths,
) {
  set_time_limit(5m)
  var partner = Partner { gives_up_after: 0 }
  partner.cover(300, trial => {
    var rng = random.stream(seed, trial.number())
    trial.faults.size < 2 or rng.below(10) >= tenths
  })

  expect partner.lines("PAIR ").all(line => line.ends_with(" passed"))
}
