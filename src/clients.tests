// A client for the tests, written from PROTOCOL.md. It uses none of the server's code.
import crc
import sha256

// Bugs that a client can be given.
pub type Bug =
  | trusts_checks
  | appends_repeats
  | doubles_first_piece  // It writes piece 0 twice when that's repeated.
  | doubles_any_piece
  | keeps_cut_piece
  | leaves_cut_bytes  // It asks for the piece again, but doesn't take the part out of its file.
  | keeps_old_version
  | quits_in_middle_line  // It gives up at a cut inside the middle piece's PIECE line.

// What a client can see of the faults. A replacement looks like a cut, until the next FILE line.
pub type Trouble = closed | damaged | repeated

pub type Client {
  bugs: List<Bug>,
  starts_over_after: List<Trouble>,
  pub readonly resumes: Bool,  // If not, it asks for the file from its start every time.
  pub readonly version: Int? = none,
  pub readonly total: Int = 0,
  pub readonly pieces: List<List<u8>> = [],
  pub readonly has_quit: Bool = false,
  stray_bytes: List<u8> = [],
}

pub fn Client.new(
  bugs: List<Bug> = [],
  starts_over_after: List<Trouble> = [],
  resumes: Bool = true,
) -> Client {
  Client { bugs, starts_over_after, resumes }
}

pub fn Client.is_done(self) -> Bool { @version is not none and @pieces.size >= @total }

pub fn Client.checksum(self) -> [u8; 32] {
  var hash = sha256.Sha256.new()
  for piece in @pieces { hash.add(piece) }
  hash.add(@stray_bytes)
  hash.digest()
}

// Throws away all but the first `count` pieces, which a client may always do.
pub fn Client.keep_only(edit self, count: Size) { @pieces.truncate(count) }

fn Client.accepts(self, covered: [u8], check: Str) -> Bool {
  @bugs.has(:trusts_checks) or check.parse_digits(16) == Int(crc.crc32(0, covered))
}

fn number(word: Str) -> Int { word.to_int() else panic("{word} isn't a number") }

// Takes in as much of a reply to GET as arrived.
pub fn Client.receive(edit self, reply: [u8]) {
  if @read_reply(reply) is some(trouble) and @starts_over_after.has(trouble) {
    @pieces.clear()
    @stray_bytes.clear()
  }
}

fn Client.read_reply(edit self, reply: [u8]) -> Trouble? {
  var at = 0, previous_line = "", trouble: Trouble? = none
  while reply[at..].find('\n') is some(size) {
    line = reply[at..at + size].utf8() else panic("a line isn't text")
    at += size + 1
    is_repeat = line == previous_line
    previous_line = line
    if is_repeat { trouble = :repeated }
    match line.words().list() {
      ["FILE", version, file_size, total, check] => {
        if not @accepts("{version} {file_size} {total}", check) { return :damaged }
        if number(version) != @version and not @bugs.has(:keeps_old_version) {
          @pieces.clear()
          @stray_bytes.clear()
        }

        @version = number(version)
        @total = number(total)
      }
      ["PIECE", index, length, check] => {
        bytes = reply[at..].first_items(number(length))
        at += bytes.size
        is_cut = bytes.size < number(length)
        if is_cut and @bugs.has(:leaves_cut_bytes) { @stray_bytes.extend(bytes) }
        is_good = if is_cut { @bugs.has(:keeps_cut_piece) } else { @accepts(bytes, check) }
        is_wanted = number(index) == @pieces.size or @bugs.has(:appends_repeats)
        if is_good and is_wanted { @pieces.push(copy bytes) }
        if not is_good { trouble = :damaged }

        doubles =
          @bugs.has(:doubles_any_piece) or (@bugs.has(:doubles_first_piece) and index == "0")
        if is_repeat and doubles { @pieces[number(index)].extend(bytes) }
      }
      ["END"] => return trouble
      else => panic("unexpected line: {line}")
    }
  }

  is_in_middle_line = reply[at..].starts_with("P") and 0 < @pieces.size < @total - 1
  if is_in_middle_line and @bugs.has(:quits_in_middle_line) { @has_quit = true }
  :closed
}
