import ./helpers { numbered }
import ./trials { Fault, all_faults }

// Plays the campaign's current run to a pass or a failure.
fn Campaign.finish(edit self, passes: Bool) {
  loop {
    download = (@run else panic("no run was started")).download
    action: Action = if not download.is_complete() {
      :get(none)
    } else if passes {
      :done(download.attachment().checksum())
    } else {
      :give_up
    }

    if @answer(@serial, action) is :verdict(_) { return }
  }
}

fn Campaign.total_passes(self) -> Int { all_faults.sum(fault => @coverage.passes(fault)) }

test "the next trial stays the same until it has a verdict" {
  var campaign = Campaign()
  first = campaign.next()
  _ = campaign.answer(first.serial, :get(none))
  expect campaign.next() == first

  campaign.finish(passes: true)
  second = campaign.next()
  expect second.serial == 2 and not second.trial.faults.any(fault => first.trial.faults.has(fault))
}

test "a verdict that's asked for again is counted once" {
  var campaign = Campaign()
  _ = campaign.next()
  campaign.finish(passes: true)
  campaign.finish(passes: true)
  expect campaign.total_passes() == 6
}

test "a replay teaches the campaign nothing" {
  var campaign = Campaign()
  _ = campaign.replay(numbered(819_11))
  campaign.finish(passes: each(true, false))
  expect campaign.total_passes() == 0 and campaign.next().trial.faults.size == 6
}
