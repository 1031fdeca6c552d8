import codec
import sha256
import ./clients { Client }
import ./downloads { Download }
import ./helpers { bytes_of, numbered, trial_of }
import ./trials { Fault, FileNumber, Kind, Trial, all_faults }

// The first word or two of each frame in a trial's first reply, and what becomes of the connection.
fn outline(number: Int) -> Text {
  var download = Download(numbered(number)), heads = List<Text>()
  afterward = write(download.reply_to(none), frame => {
    heads.push(frame.cut('\n').0.utf8_lossy().words().list().first_items(2).join(" "))
  })

  "{heads.join(", ")}; {afterward.name}"
}

expect outline(819) == "FILE 1, PIECE 0, PIECE 1, PIECE 2, END; stay_open"
expect outline(819_12) == "FILE 101, END; stay_open"
expect outline(819_13) == "FILE 1; close"
expect outline(819_14) == "FILE 1, FILE 1, END; stay_open"
expect outline(819_22) == "FILE 1, PIECE 0, END; stay_open"
expect outline(819_23) == "FILE 1, PIECE 0; close"
expect outline(819_34) == "FILE 1, PIECE 0, PIECE 1, PIECE 2, PIECE 2, END; stay_open"
expect outline(819_31).ends_with("; close")

// The server's count of intact pieces is what requests are judged by.
test "a careful client has exactly the pieces that the server counts as intact" {
  (file, fault) = (each(819, 499, 407, 287, 979, 100, 102), each(all_faults))
  var download = Download(Trial { file, faults: [fault] }), client = Client()
  while not download.is_complete() {
    client.receive(bytes_of(download.reply_to(none)))
    if client.version is some(version) { expect download.intact_in(version) == client.pieces.size }
  }

  expect client.checksum() == download.attachment().checksum()
}

// A frame as PROTOCOL.md spells it.
fn spelled(line: Str, covered: [u8], body: [u8]) -> List<u8> {
  concat(["{line} {Int(crc.crc32(0, covered)).hex(8)}\n", body])
}

// Only the files with the smallest pieces, which have as many of them as the others do.
fn small_attachments() -> List<Attachment> {
  var all = List<Attachment>()
  for file in 100..=999 {
    for version in 1..=6 { all.push(Attachment(file, version)) }
  }

  all.filter(attachment => attachment.size() <= 100 * attachment.pieces)
}

test "a reply has just the planned frames, in every version and up to the most pieces" {
  (small, kind) = (small_attachments(), each(Kind.all))
  expect small.any(attachment => attachment.pieces == 128)

  for attachment in small {
    fields = "{attachment.version} {attachment.size()} {attachment.pieces}"
    start = attachment.file % 3
    var whole: List<List<u8>> = [spelled("FILE {fields}", fields, "")], sent = List<List<u8>>()
    for index in start..attachment.pieces {
      piece = attachment.piece(index)
      whole.push(spelled("PIECE {index} {piece.size}", piece, piece))
    }

    stop = if kind is :repeat { attachment.pieces } else { attachment.pieces - 1 }
    reply = Reply { attachment, start, stop, fault: Fault { kind, stage: :last } }
    _ = write(reply, frame => sent.push(copy frame))

    last_frame = whole.pop() else panic("there's a last piece")
    after = sent.split_off(whole.size)
    expect sent == whole
    match kind {
      :cut => expect after is [part] and last_frame.starts_with(part) and part != last_frame
      :damage =>
        expect after is [spoiled, end] and end == "END\n" and is_spoiled(spoiled, last_frame)
      :replace => expect after.is_empty()
      :repeat => expect after == [last_frame, last_frame, copy "END\n".bytes]
    }
  }
}

// Whether a piece has the other's index and length, but neither its check nor its bytes.
fn is_spoiled(spoiled: [u8], frame: [u8]) -> Bool {
  line_size = frame.find_or_end('\n')
  check_at = line_size - 8
  spoiled.size == frame.size
    and spoiled[..check_at] == frame[..check_at]
    and spoiled[check_at..line_size] != frame[check_at..line_size]
    and spoiled[line_size..] != frame[line_size..]
}

test "a cut frame is never whole, and a damaged one never passes its check" {
  for file in 100..=999 {
    var rng = random.new(file), client = Client()
    attachment = Attachment(file, 1)
    client.receive(file_frame(attachment).cut_short(edit rng))
    client.receive(file_frame(attachment).damaged(edit rng))
    expect client.version is none

    client.receive(piece_frame(attachment, 0).cut_short(edit rng))
    client.receive(piece_frame(attachment, 0).damaged(edit rng))
    expect client.pieces.is_empty()
  }
}

// If this fails, the trial numbers that partners have kept no longer mean the same faults.
test "the bytes of a fault never change" {
  var hash = sha256.Sha256.new()
  for file in [819, 499, 407, 287, 979] {
    for fault in all_faults {
      var download = Download(Trial { file, faults: [fault] })
      while not download.is_complete() { hash.add(bytes_of(download.reply_to(none))) }
    }
  }

  expect codec.hex(hash.digest())
    == "5947e5bf6650bf66f74afd631960bfbd8b959499491700db10227a24fb1be9cc"
}

test "the bytes of a fault never change, whichever replacements come before it" {
  var replacements: List<List<Fault>> = [[]], hash = sha256.Sha256.new()
  for fault in all_faults.filter(fault => fault.kind is :replace) {
    replacements.append(replacements.map(faults => faults + [fault]))
  }

  for faults in replacements {
    for fault in all_faults {
      var download = Download(trial_of(819, faults + [fault]))
      while not download.is_complete() { hash.add(bytes_of(download.reply_to(none))) }
    }
  }

  expect replacements.size == 32
  expect codec.hex(hash.digest())
    == "101108c749916818fb706105f371dfe07c62896123e6dcac20ee57a31eee0cd7"
}

// Each file takes its turn with the faults, so every fault meets every version on many files.
test "the bytes of a fault never change, in any version of any file" {
  var hash = sha256.Sha256.new()
  for file in 100..=999 {
    for version in 1..=6 {
      fault = all_faults[(file / 2 + version * 3) % all_faults.size]
      attachment = Attachment(file, version)
      hash.add(bytes_of(Reply { attachment, start: 1, stop: 1, fault }))
    }
  }

  expect codec.hex(hash.digest())
    == "a61f84c2baff63ebc47efe13ca6b7462e54fd8c7b6903ddc8786166635d51852"
}
