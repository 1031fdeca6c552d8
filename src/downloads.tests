import codec
import sha256
import sim
import ./helpers { all_sequences, numbered, trial_of }
import ./trials { FileNumber }

// Downloads a trial, always asking for what's missing, and describes each reply.
fn replies(number: Int) -> List<Text> {
  var download = Download(numbered(number)), held: Held? = none, lines = List<Text>()
  while not download.is_complete() {
    reply = download.reply_to(held)
    version = reply.attachment.version
    lines.push("v{version} {reply.start}..{reply.stop} {reply.fault?.label() else "clean"}")
    held = Held { version, pieces: reply.stop }
  }

  lines
}

// File 819 has five pieces, and its middle one is number 2.
expect replies(819) == ["v1 0..3 clean", "v1 3..5 clean"]

expect replies(819_11_22_34_41_51_54) == [
  "v1 0..0 cut@opening",
  "v1 0..0 damage@first",
  "v1 0..3 repeat@middle",
  "v1 3..3 cut@resume",
  "v1 3..4 cut@last",
  "v1 4..5 repeat@last",
]

expect replies(819_23_53) == [
  "v1 0..1 replace@first",
  "v2 0..3 clean",
  "v2 3..4 replace@last",
  "v3 0..3 clean",
  "v3 3..5 clean",
]

test "every trial ends, after exactly its own faults" {
  for index, faults in all_sequences() {
    var download = Download(Trial { file: 100 + index % 900, faults }), suffered = List<Fault>()
    for _ in 0..14 {
      if download.reply_to(none).fault is some(fault) { suffered.push(fault) }
    }

    expect download.is_complete() and suffered == faults
  }
}

// If this fails, the trial numbers that partners have kept no longer mean the same replies.
test "the replies of every sequence of faults never change" {
  var hash = sha256.Sha256.new()
  for index, faults in all_sequences() {
    hash.add(replies(Trial { file: 100 + index % 900, faults }.number()).join("\n"))
  }

  expect codec.hex(hash.digest())
    == "ed4929cf1805bc8e886f21b1b2951b26a9352e649d2ae74f2c0862765dd53927"
}

test "what a client asks for doesn't change the files or the faults" (
  file: FileNumber,
  faults: List<Fault>,
) {
  trial = trial_of(file, faults)
  var restarting = Download(trial), resuming = Download(trial)
  for _ in 0..14 {
    version = 1 + Sim.below(resuming.version())
    pieces = Sim.below((resuming.intact_in(version) else panic("it's been offered")) + 1)
    reply = resuming.reply_to(Held { version, pieces })
    expect Reply { ..restarting.reply_to(none), start: reply.start } == reply
  }
}
