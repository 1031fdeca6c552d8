// Turns a planned reply into bytes, and inflicts its fault on them.
//
// A frame is a FILE line, or a PIECE line and the bytes that follow it. Partners keep trial
// numbers, so nothing here may change what it draws.
import crc
import random
import ./attachments { Attachment }
import ./downloads { Reply }
import ./trials { Fault }

// Damage adds this to a FILE line's version, which gives one that no file reaches.
const version_damage = 100

type Frame = file(version: Int, size: Int, pieces: Int) | piece(index: Int, bytes: List<u8>)

fn file_frame(attachment: Attachment) -> Frame {
  :file(attachment.version, attachment.size(), attachment.pieces)
}

fn piece_frame(attachment: Attachment, index: Int) -> Frame {
  :piece(index, attachment.piece(index))
}

// `check_damage` has the bits of the check that are to be wrong.
fn Frame.encode(self, check_damage: u32 = 0) -> List<u8> {
  match self {
    :file(version, size, pieces) => {
      fields = "{version} {size} {pieces}"
      concat(["FILE {fields} {check_of(fields, check_damage)}\n"])
    }
    :piece(index, bytes) =>
      concat(["PIECE {index} {bytes.size} {check_of(bytes, check_damage)}\n", bytes])
  }
}

fn check_of(covered: [u8], damage: u32) -> Text { Int(crc.crc32(0, covered) ^ damage).hex(8) }

// The check never matches. What it covers is wrong as well, so that trusting it does real harm.
fn Frame.damaged(take self, edit rng: random.Rng) -> List<u8> {
  wrong: Frame = match take self {
    :file(version, size, pieces) => :file(version + version_damage, size, pieces)
    :piece(index, bytes) => {
      var changed = bytes
      at = rng.below(changed.size)
      changed[at] ^= u8(1 << rng.below(8))
      :piece(index, changed)
    }
  }

  wrong.encode(check_damage: u32(1 << rng.below(32)))
}

// Never the whole frame. The edges, where clients slip most, each get a quarter of the cuts.
fn Frame.cut_short(self, edit rng: random.Rng) -> List<u8> {
  var bytes = @encode()
  line_size = bytes.find('\n') else panic("a frame begins with a line")
  kept = match rng.below(4) {
    0 => 0
    1 => rng.between(1, line_size)
    2 => bytes.size - 1
    else => rng.below(bytes.size)
  }

  bytes.truncate(kept)
  bytes
}

// The frame that suffers the fault of a reply whose pieces end at `stop`.
fn struck_frame(attachment: Attachment, stop: Int, fault: Fault) -> Frame {
  if fault.stage.is_file_line() { return file_frame(attachment) }
  piece_frame(attachment, if fault.kind is :repeat { stop - 1 } else { stop })
}

// This leaves out the other faults, so a fault stays the same while its trial shrinks.
fn generator_for(attachment: Attachment, fault: Fault) -> random.Rng {
  attachments.generator(attachment.file, :fault, 0, fault.code())
}

// As much of the struck frame as a cut lets through.
pub fn cut_frame(attachment: Attachment, stop: Int, fault: Fault) -> List<u8> {
  var rng = generator_for(attachment, fault)
  struck_frame(attachment, stop, fault).cut_short(edit rng)
}

// What becomes of the connection after a reply.
pub type Afterward = stay_open | close

// Passes the reply to `send` a frame at a time.
pub fn write<E>(reply: Reply, send: fn([u8]) fails E) -> Afterward fails E {
  Reply { attachment, start, stop, .. } = reply
  strikes_file_line = reply.fault is some(it) and it.stage.is_file_line()
  spoils_file_line = strikes_file_line and reply.fault?.kind is some(:cut | :damage)
  if not spoils_file_line { send(file_frame(attachment).encode()) }
  for index in start..stop { send(piece_frame(attachment, index).encode()) }

  if reply.fault is some(fault) {
    match fault.kind {
      :cut => {
        send(cut_frame(attachment, stop, fault))
        return :close
      }
      :replace => return :close
      :damage => {
        var rng = generator_for(attachment, fault)
        send(struck_frame(attachment, stop, fault).damaged(edit rng))
      }
      :repeat => send(struck_frame(attachment, stop, fault).encode())
    }
  }

  send("END\n")
  :stay_open
}
