// Helpers that several files' tests share.
import ./campaigns { Campaign }
import ./clients { Client }
import ./downloads { Held, Reply }
import ./frames
import ./runs { Action, Run }
import ./trials { Fault, FileNumber, Trial, all_faults, max_faults }

pub fn numbered(number: Int) -> Trial { trials.from_number(number) else panic("no such trial") }

// Makes a trial from generated faults, which may be too many, repeated or out of order.
pub fn trial_of(file: FileNumber, faults: [Fault]) -> Trial {
  Trial { file, faults: all_faults.filter(fault => faults.first_items(max_faults).has(fault)) }
}

// The faults of a trial from its last replacement on, which are those that its checksum can judge.
pub fn judged_faults(trial: Trial) -> List<Fault> {
  copy trial.faults[(trial.faults.find_last_where(fault => fault.kind is :replace) else 0)..]
}

// Every sequence of faults that a trial can have.
pub fn all_sequences() -> List<List<Fault>> {
  var sequences: List<List<Fault>> = [[]]
  for fault in all_faults {
    longer = sequences.filter(faults => faults.size < max_faults).map(faults => faults + [fault])
    sequences.append(longer)
  }

  sequences
}

pub fn bytes_of(reply: Reply) -> List<u8> {
  var bytes = List<u8>()
  _ = frames.write(reply, frame => bytes.extend(frame))
  bytes
}

pub fn next_action(client: Client) -> Action {
  if client.is_done() { return :done(client.checksum()) }
  if not client.resumes { return :get(none) }
  :get(client.version.map(version => Held { version, pieces: client.pieces.size }))
}

// Has the client carry on until the run has a verdict.
pub fn play(edit run: Run, take client: Client) {
  while run.answer(next_action(client)) is :reply(reply) { client.receive(bytes_of(reply)) }
}

// Runs a trial to a pass or a failure, for tests that don't care how the client got there.
pub fn judged(trial: Trial, passes: Bool) -> Run {
  var run = Run(trial)
  while not run.download.is_complete() { _ = run.answer(:get(none)) }
  _ = run.answer(if passes { :done(run.download.attachment().checksum()) } else { :give_up })
  run
}

// Plays the campaign's current run to a pass or a failure.
pub fn finish(edit campaign: Campaign, passes: Bool) {
  loop {
    download = (campaign.run else panic("no run was started")).download
    action: Action = if not download.is_complete() {
      :get(none)
    } else if passes {
      :done(download.attachment().checksum())
    } else {
      :give_up
    }

    if campaign.answer(campaign.serial, action) is :verdict(_) { return }
  }
}
