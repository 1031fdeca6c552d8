// Reads a client's requests, and words the replies that are text. PROTOCOL.md describes both.
import codec
import ./attachments { Checksum }
import ./campaigns { Assignment }
import ./downloads { Held }
import ./runs { Action, Mistake, Verdict }

// A ticket names one run of one campaign.
pub data Ticket { key: Text, serial: Size }

pub type Request =
  | join
  | follow(key: Text)
  | next(key: Text)
  | replay(key: Text, number: Size)
  | recheck(key: Text, number: Size)
  | act(Ticket, Action)
  | report(key: Text)

// Returns none if the line isn't a request.
pub fn parse(line: [u8]) -> Request? {
  match (try line.utf8()).words().list() {
    ["JOIN"] => :join
    ["FOLLOW", key] => :follow(key)
    ["NEXT", key] => :next(key)
    ["REPLAY", key, number] => :replay(key, try parse_number(number))
    ["RECHECK", key, number] => :recheck(key, try parse_number(number))
    ["GET", ticket] => :act(try parse_ticket(ticket), :get(none))
    ["GET", ticket, version, pieces] => {
      held = Held { version: try parse_number(version), pieces: try parse_number(pieces) }
      :act(try parse_ticket(ticket), :get(held))
    }
    ["DONE", ticket, checksum] =>
      :act(try parse_ticket(ticket), :done(try parse_checksum(checksum)))
    ["GIVEUP", ticket] => :act(try parse_ticket(ticket), :give_up)
    ["REPORT", key] => :report(key)
    else => none
  }
}

fn parse_number(word: Str) -> Size? { Size.of(try word.parse_digits(10)) }

fn parse_ticket(word: Str) -> Ticket? {
  (key, serial) = word.cut('.')
  Ticket { key, serial: try parse_number(try serial) }
}

fn parse_checksum(word: Str) -> Checksum? {
  bytes = try codec.from_hex(word)
  if bytes.size != 32 { return none }
  var checksum: Checksum = [0; 32]
  for at, byte in bytes { checksum[at] = byte }
  checksum
}

pub fn trial_line(key: Str, assignment: Assignment) -> Text {
  "TRIAL {assignment.trial.number()} {key}.{assignment.serial}"
}

pub fn verdict_line(verdict: Verdict) -> Text {
  claim if verdict is :passed { result == "PASS" } else { result.starts_with("FAIL ") }

  match verdict {
    :passed => "PASS"
    :failed(mistake) => "FAIL {describe(mistake)}"
  }
}

// A word for programs, and then an explanation for people.
pub fn describe(mistake: Mistake) -> Text {
  match mistake {
    :unknown_version(version) =>
      "unknown_version asked to resume version {version}, which was never offered"
    :skipped_piece(held, intact) => {
      asked = "asked to resume version {held.version} at piece {held.pieces}"
      "skipped_piece {asked}, but piece {intact} hadn't been sent intact"
    }
    :incomplete(version, intact) =>
      "incomplete finished before piece {intact} of version {version} had been sent intact"
    :wrong_checksum => "wrong_checksum the checksum isn't that of the file's latest version"
    :gave_up => "gave_up the client gave up"
  }
}
