import ./helpers { trial_of }
import ./trials { Fault, FileNumber }

const key = "0123456789abcdef0123456789abcdef"

test "a request is read as the client meant it" (serial: Size, held: Held, checksum: Checksum) {
  ticket = Ticket { key, serial }
  expect parse("GET {key}.{serial}") == :act(ticket, :get(none))
  expect parse("GET {key}.{serial} {held.version} {held.pieces}") == :act(ticket, :get(held))
  expect parse("GIVEUP {key}.{serial}") == :act(ticket, :give_up)
  for hex in [codec.hex(checksum), codec.hex(checksum).upper_ascii()] {
    expect parse("DONE {key}.{serial} {hex}") == :act(ticket, :done(checksum))
  }
}

test "every version and count that a download can reach is read exactly" {
  for version in 1..=6 {
    for pieces in 0..=128 {
      expect parse("GET {key}.1 {version} {pieces}")
        == :act(Ticket { key, serial: 1 }, :get(Held { version, pieces }))
    }
  }
}

test "a key and a trial number are read whole" (number: Size) {
  expect parse("NEXT {key}") == :next(key) and parse("REPORT {key}") == :report(key)
  expect parse("FOLLOW {key}") == :follow(key)
  expect parse("REPLAY {key} {number}") == :replay(key, number)
  expect parse("RECHECK {key} {number}") == :recheck(key, number)
}

test "a checksum that's too short or too long isn't one" {
  expect parse("DONE {key}.1 {"ab".repeat(each(1, 31, 33))}") is none
}

test "a TRIAL line has the trial's number, and a ticket that reads back" (
  file: FileNumber,
  faults: List<Fault>,
  serial: Size,
) {
  trial = trial_of(file, faults)
  line = trial_line(key, Assignment { serial, trial })
  ["TRIAL", number, ticket] = line.words().list() else panic("not a trial: {line}")
  expect trials.from_number(number.to_int() else panic("not a number: {line}")) == trial
  expect parse_ticket(ticket) == Ticket { key, serial }
}
