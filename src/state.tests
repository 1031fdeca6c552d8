// Starts the campaign's next run and gives up on it.
fn after_giving_up(take campaign: Campaign) -> Campaign {
  _ = campaign.answer(campaign.next().serial, :give_up)
  campaign
}

test "the store's rule refuses to reopen a run, go back to an earlier one or lose a reproduction" {
  var open = Campaign()
  _ = open.next()
  judged = after_giving_up(open)
  reproduced = after_giving_up(judged)
  expect keeps_results(open, judged) and keeps_results(judged, reproduced)
  expect not keeps_results(judged, open) and not keeps_results(judged, Campaign())

  var emptied = Campaign()
  for _ in 0..3 { _ = emptied.replay(open.next().trial) }
  expect reproduced.reproductions.size == 1 and not keeps_results(reproduced, emptied)
}
