import ./helpers { finish, numbered }

// Starts the campaign's next run and gives up on it.
fn after_giving_up(take campaign: Campaign) -> Campaign {
  _ = campaign.answer(campaign.next().serial, :give_up)
  campaign
}

test "the store's rule refuses to reopen a run, go back to an earlier one or lose a reproduction" {
  var open = Campaign()
  _ = open.next()
  judged = after_giving_up(open)
  reproduced = after_giving_up(after_giving_up(judged))
  expect keeps_results(open, judged) and keeps_results(judged, reproduced)
  expect not keeps_results(judged, open) and not keeps_results(judged, Campaign())

  var emptied = Campaign()
  for _ in 0..4 { _ = emptied.replay(open.next().trial) }
  expect reproduced.reproductions.size == 1 and not keeps_results(reproduced, emptied)
}

// The rule that the store would name in refusing this change to a campaign, where none removes it.
fn broken_rule(earlier: Campaign, later: Campaign?, unused_for: Duration = 0s) -> Text? {
  now = Moment.epoch() + unused_for
  var before = State {}, tx = saved_state.fake_tx("", now)
  before.campaigns.put(hash_of("key"), SavedCampaign {
    campaign: earlier,
    last_used: Moment.epoch(),
  })

  var after = copy before
  if later is some(campaign) {
    after.campaigns.put(hash_of("key"), SavedCampaign { campaign, last_used: now })
  } else {
    after.campaigns.remove(hash_of("key"))
  }

  saved_state.run_rules(before, after, edit tx)
  tx.broken_rule.map(name => "{name}")
}

test "the store refuses to save a changed verdict or a lost reproduction" {
  var open = Campaign()
  _ = open.next()
  var passed = open, emptied = open
  finish(edit passed, passes: true)
  for _ in 0..4 { _ = emptied.replay(open.next().trial) }
  failed = after_giving_up(open)
  reproduced = after_giving_up(after_giving_up(failed))

  for (earlier, later) in [(open, passed), (open, failed), (failed, reproduced)] {
    expect broken_rule(earlier, later) is none
  }

  for (earlier, later) in [
    (passed, failed),
    (failed, passed),
    (failed, open),
    (reproduced, emptied),
  ] {
    expect broken_rule(earlier, later) == "a verdict or a reproduction never changes"
  }
}

test "the store refuses to save a changed list, or a changed result of a recheck" {
  untested = Campaign([numbered(819)])
  var passed = untested
  _ = passed.next()
  finish(edit passed, passes: true)
  failed = after_giving_up(after_giving_up(untested))
  for later in [untested, passed, failed] { expect broken_rule(untested, later) is none }

  var forgotten = untested
  for _ in 0..2 { _ = forgotten.replay(numbered(819)) }
  for (earlier, later) in [
    (passed, failed),
    (passed, forgotten),
    (untested, Campaign()),
    (untested, Campaign([numbered(287)])),
    (untested, Campaign([numbered(287), numbered(819)])),
  ] {
    expect broken_rule(earlier, later) == "an entry or its result never changes"
  }
}

test "the store lets a list grow, but not by a trial that it has or one that's settled already" {
  earlier = Campaign([numbered(819)])
  expect broken_rule(earlier, Campaign([numbered(819), numbered(287)])) is none

  for (before, later) in [
    (earlier, Campaign([numbered(819), numbered(819)])),
    (earlier, Campaign([numbered(819), numbered(287), numbered(287)])),
    (Campaign(), after_giving_up(after_giving_up(earlier))),
  ] {
    expect broken_rule(before, later) == "an entry or its result never changes"
  }
}

test "asking a full campaign for a trial counts as use" {
  var state = State {}, later = Moment.epoch() + 480h
  state.join("key", Moment.epoch())
  expect state.use_campaign("key", later, campaign => campaign.next(quota: 0)) == :refused(:full)

  state.join("other", later + 480h)
  expect state.campaign("key") == Campaign()
}

test "a FOLLOW whose list would be too long counts as use" {
  var state = State {}, later = Moment.epoch() + 480h
  list = List.filled_by(200, at => numbered((700 + at) * 100 + 54))
  state.join("key", Moment.epoch(), list)
  _ = state.use_campaign("key", Moment.epoch(), campaign => {
    campaign = after_giving_up(after_giving_up(campaign))
  })

  searching = state.campaign("key")
  expect state.use_campaign("key", later, campaign => campaign.list_to_follow()) == :refused(:full)

  state.join("other", later + 480h)
  expect state.campaign("key") == searching
}

test "the store refuses to remove a campaign that was used in the last 30 days" {
  expect broken_rule(Campaign(), none, unused_for: 720h) is none
  expect broken_rule(Campaign(), none, unused_for: each(-1h, 0s, 720h - 1s))
    == "a campaign is kept until it has gone unused for 30 days"
}
