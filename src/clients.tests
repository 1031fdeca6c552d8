// A client for the tests, written from PROTOCOL.md. It uses none of the server's code.
import crc
import sha256

// Bugs that a client can be given.
pub type Bug =
  | trusts_checks
  | appends_repeats
  | keeps_cut_piece
  | leaves_cut_bytes  // It asks for the piece again, but doesn't take the part out of its file.
  | keeps_old_version
  | quits_in_middle_line  // It gives up at a cut inside the middle piece's PIECE line.

pub type Client {
  bugs: List<Bug>,
  pub readonly version: Int? = none,
  pub readonly total: Int = 0,
  pub readonly pieces: List<List<u8>> = [],
  pub readonly has_quit: Bool = false,
  stray_bytes: List<u8> = [],
}

pub fn Client.new(bugs: List<Bug> = []) -> Client { Client { bugs } }

pub fn Client.is_done(self) -> Bool { @version is not none and @pieces.size >= @total }

pub fn Client.checksum(self) -> [u8; 32] {
  var hash = sha256.Sha256.new()
  for piece in @pieces { hash.add(piece) }
  hash.add(@stray_bytes)
  hash.digest()
}

// Throws away all but the first `count` pieces, which a client may always do.
pub fn Client.keep_only(edit self, count: Size) { @pieces.truncate(count) }

fn Client.accepts(self, covered: [u8], check: Str) -> Bool {
  @bugs.has(:trusts_checks) or check.parse_digits(16) == Int(crc.crc32(0, covered))
}

fn number(word: Str) -> Int { word.to_int() else panic("{word} isn't a number") }

// Takes in as much of a reply to GET as arrived.
pub fn Client.receive(edit self, reply: [u8]) {
  var at = 0
  while reply[at..].find('\n') is some(size) {
    line = reply[at..at + size].utf8() else panic("a line isn't text")
    at += size + 1
    match line.words().list() {
      ["FILE", version, file_size, total, check] => {
        if not @accepts("{version} {file_size} {total}", check) { return }
        if number(version) != @version and not @bugs.has(:keeps_old_version) {
          @pieces.clear()
          @stray_bytes.clear()
        }

        @version = number(version)
        @total = number(total)
      }
      ["PIECE", index, length, check] => {
        bytes = reply[at..].first_items(number(length))
        at += bytes.size
        is_cut = bytes.size < number(length)
        if is_cut and @bugs.has(:leaves_cut_bytes) { @stray_bytes.extend(bytes) }
        is_good = if is_cut { @bugs.has(:keeps_cut_piece) } else { @accepts(bytes, check) }
        is_wanted = number(index) == @pieces.size or @bugs.has(:appends_repeats)
        if is_good and is_wanted { @pieces.push(copy bytes) }
      }
      ["END"] => return
      else => panic("unexpected line: {line}")
    }
  }

  is_in_middle_line = reply[at..].starts_with("P") and 0 < @pieces.size < @total - 1
  if is_in_middle_line and @bugs.has(:quits_in_middle_line) { @has_quit = true }
}
