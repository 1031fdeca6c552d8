// The made-up files. Each is worked out from its number and version, a piece at a time, so none is
// ever stored or held whole in memory.
//
// Partners keep trial numbers in their own test suites, so nothing here may change what it draws.
import random
import sha256
import ./trials { FileNumber }

const piece_sizes: List<Int> = [100, 1024, 4096, 16_384, 65_536]

pub type PieceCount = Int where 5 <= it <= 128

// One version of a file. Versions count from 1.
pub type Attachment {
  pub readonly file: FileNumber,
  pub readonly version: Int,
  pub readonly pieces: PieceCount,
  pub readonly middle: Int,  // the piece that the middle stage strikes
  piece_size: Size,
  last_piece_size: Size,
} where 0 < middle < pieces - 1

// What a generator is for. Each use has its own, so that no draw depends on an earlier request.
pub type Purpose = layout | piece | fault

pub fn generator(file: FileNumber, purpose: Purpose, version: Int, index: Int) -> random.Rng {
  random.stream((i128(version) * 10 + Int(purpose)) * 1000 + file, index)
}

pub fn Attachment.new(file: FileNumber, version: Int) -> Attachment {
  // An odd file keeps its size when it's replaced, to catch a client that compares only sizes.
  var rng = generator(file, :layout, if file % 2 == 1 { 1 } else { version }, 0)
  piece_size = piece_sizes[rng.below(piece_sizes.size)]
  pieces = rng.between(5, 128)
  middle = rng.between(1, pieces - 2)
  last_piece_size = match rng.below(4) {
    0 => 1
    1 => piece_size
    else => rng.between(1, piece_size)
  }

  Attachment { file, version, pieces, middle, piece_size, last_piece_size }
}

pub fn Attachment.size(self) -> Int { (@pieces - 1) * @piece_size + @last_piece_size }

pub fn Attachment.piece(self, index: Int) -> List<u8> {
  require 0 <= index < @pieces

  claim result == published_piece(self, index)

  var rng = generator(@file, :piece, @version, index)
  rng.bytes(if index == @pieces - 1 { @last_piece_size } else { @piece_size })
}

// The bytes that partners have been sent so far. There are too many for a test to pin them all, so
// this spells out their seed without `generator` or Purpose. Never edit it to match the code.
spec fn published_piece(attachment: Attachment, index: Int) -> [u8] {
  Attachment { file, version, pieces, piece_size, last_piece_size, .. } = attachment
  var rng = random.stream(i128(version) * 10_000 + 1000 + file, index)
  rng.bytes(if index + 1 < pieces { piece_size } else { last_piece_size })
}

// A SHA-256 hash.
pub type Checksum = [u8; 32]

pub fn Attachment.checksum(self) -> Checksum {
  var hash = sha256.Sha256.new()
  for index in 0..@pieces { hash.add(@piece(index)) }
  hash.digest()
}
