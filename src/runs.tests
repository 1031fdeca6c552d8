import ./clients { Bug, Client }
import ./helpers { bytes_of, next_action, numbered, play, trial_of }
import ./trials { FileNumber }

fn verdict_on(number: Int, bugs: List<Bug>) -> Verdict {
  var run = Run(numbered(number))
  play(edit run, Client(bugs))
  run.verdict else panic("the run was played to its end")
}

// File 819 has five pieces, and its middle one is number 2.
expect verdict_on(819, [:trusts_checks, :appends_repeats, :keeps_cut_piece]) == :passed
expect verdict_on(819_12, [:trusts_checks]) == :failed(:unknown_version(101))

expect verdict_on(819_32, [:trusts_checks])
  == :failed(:skipped_piece(Held { version: 1, pieces: 3 }, 2))

expect verdict_on(819_52, [:trusts_checks]) == :failed(:incomplete(1, 4))

expect verdict_on(819_24, [:appends_repeats])
  == :failed(:skipped_piece(Held { version: 1, pieces: 2 }, 1))

expect verdict_on(819_54, [:appends_repeats]) == :failed(:wrong_checksum)
expect verdict_on(819_33, [:keeps_old_version]) == :failed(:wrong_checksum)

test "the right checksum doesn't pass without the download, and the verdict then stands" {
  var run = Run(numbered(819))
  checksum = run.download.attachment().checksum()
  for action in [Action.done(checksum), :get(none), :done(checksum), :give_up] {
    expect run.answer(action) == :verdict(:failed(:incomplete(1, 0)))
  }
}

test "a late request doesn't spoil a pass" {
  var run = Run(numbered(819_31))
  play(edit run, Client())
  action = each(Action.give_up, :done([0; 32]), :get(Held { version: 9, pieces: 9 }))
  expect run.answer(action) == :verdict(:passed)
}

test "a client that starts again on every request passes" (faults: List<Fault>) {
  var run = Run(trial_of(287, faults)), client = Client()
  while not client.is_done() {
    client = Client()
    :reply(reply) = run.answer(:get(none)) else panic("the client was judged")
    client.receive(bytes_of(reply))
  }

  expect run.answer(:done(client.checksum())) == :verdict(:passed)
}

// Things that the protocol allows, but that a tidy client on a good network wouldn't do.
type Oddity =
  | hang_up_after(bytes: u16)
  | throw_away_all_but(pieces: u8)
  | forget_everything
  | repeat_request(which: u8)  // An earlier request arrives late, and nobody reads its reply.

test "a client is never failed for what the protocol allows" (
  file: FileNumber,
  faults: List<Fault>,
  oddities: List<Oddity>,
) {
  set_time_limit(120s)
  var run = Run(trial_of(file, faults)), client = Client(), requests: List<Action> = [:get(none)]
  for oddity in oddities.first_items(12) {
    match oddity {
      :hang_up_after(bytes) => {
        if client.is_done() { continue }
        requests.push(next_action(client))
        :reply(reply) = run.answer(next_action(client)) else panic("the client was judged")
        client.receive(bytes_of(reply).first_items(bytes))
      }
      :throw_away_all_but(pieces) => client.keep_only(pieces)
      :forget_everything => client = Client()
      :repeat_request(which) => expect run.answer(requests[which % requests.size]) is :reply(_)
    }
  }

  play(edit run, client)
  expect run.has_passed() and run.faults_sent() == run.trial().faults
}
