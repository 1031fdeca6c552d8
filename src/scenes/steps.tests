// The steps that the scenes in this folder and in main.tests are made of.
import codec
import server/scenarios { close, power_loss, start, write_bytes, write_bytes_until }
import ../clients { Client }

// The trial that a campaign from JOIN is given first.
pub const first_trial = 641131421314254

pub const first_faults =
  "replace@opening,repeat@opening,cut@first,cut@middle,damage@resume,repeat@last"

pub fn restart() {
  power_loss()
  start([])
  for connection in ["joiner", "reader"] { close(connection) }
}

// Sends a request on the named connection, which stays open, and returns the reply as text.
pub fn ask(connection: Str, request: Str) -> Text {
  write_bytes(connection, "{request}\n", 10s).bytes().utf8_lossy().trim_end()
}

// Sends the request this many times at once, and returns the replies.
pub fn ask_many(request: Str, times: Size) -> List<Text> {
  replies = write_bytes_until(
    "greedy",
    "{request}\n".repeat(times),
    10s,
    it => it.bytes().count(byte => byte == '\n') == times,
  )
  replies.bytes().utf8_lossy().lines().map(line => copy line)
}

pub fn join() -> Text {
  ask("joiner", "JOIN").strip_prefix("KEY ") else panic("no key was given")
}

pub fn follow(key: Str) -> Text {
  ask("joiner", "FOLLOW {key}").strip_prefix("KEY ") else panic("no key was given")
}

pub fn recheck(key: Str, number: Int) -> Text { ask("joiner", "RECHECK {key} {number}") }

pub fn ticket_in(trial_line: Str) -> Text {
  ["TRIAL", _, ticket] = trial_line.words().list() else panic("not a trial: {trial_line}")
  ticket
}

// Returns the number and the ticket of the run that NEXT gives.
pub fn next_trial(key: Str) -> (Int, Text) {
  line = ask("joiner", "NEXT {key}")
  (line.words().list()[1].to_int() else panic("not a trial: {line}"), ticket_in(line))
}

pub fn next_ticket(key: Str) -> Text { ticket_in(ask("joiner", "NEXT {key}")) }

pub fn replay(key: Str, number: Int) -> Text { ticket_in(ask("joiner", "REPLAY {key} {number}")) }

// Every request that takes a key, for a campaign whose first run is the current one.
pub fn requests_with(key: Str) -> List<Text> {
  [
    "REPORT {key}",
    "NEXT {key}",
    "GET {key}.1",
    "GET {key}.1 9 9",
    "DONE {key}.1 {"0".repeat(64)}",
    "GIVEUP {key}.1",
    "REPLAY {key} 819",
    "FOLLOW {key}",
    "RECHECK {key} 417",
  ]
}

// Makes the client's next request on a new connection. Returns the verdict, if that's the answer.
pub fn take_step(edit client: Client, ticket: Str, connection: Str = "client") -> Text? {
  request = if client.has_quit {
    "GIVEUP {ticket}"
  } else if client.is_done() {
    "DONE {ticket} {codec.hex(client.checksum())}"
  } else if client.resumes and client.version is some(version) {
    "GET {ticket} {version} {client.pieces.size}"
  } else {
    "GET {ticket}"
  }

  reply = write_bytes(connection, "{request}\n", 10s).bytes()
  close(connection)
  if reply.starts_with("PASS") or reply.starts_with("FAIL") { return reply.utf8_lossy().trim_end() }
  if not reply.starts_with("ERR busy") { client.receive(reply) }
  none
}

pub fn finish(ticket: Str, take client: Client, connection: Str = "client") -> Text {
  for _ in 0..20 {
    if take_step(edit client, ticket, connection) is some(verdict) { return verdict }
  }

  panic("the trial didn't end")
}

pub fn give_up(key: Str, times: Int = 1) {
  for _ in 0..times {
    expect ask("client", "GIVEUP {next_ticket(key)}").starts_with("FAIL")
  }
}

pub data Report { lines: List<Text> }

// Returns none if no campaign has this key.
fn find_report(key: Str) -> Report? {
  reply = ask("reader", "REPORT {key}")
  if reply == "ERR unknown_key" { return none }
  if not reply.starts_with("STATUS ") { panic("not a report: {reply}") }
  Report { lines: reply.lines().map(line => copy line) }
}

pub fn has_campaign(key: Str) -> Bool { find_report(key) is not none }

pub fn report_of(key: Str) -> Report { find_report(key) else panic("the key is unknown") }

pub fn Report.status(self) -> Text { @lines[0].trim_prefix("STATUS ") }

pub fn Report.has(self, word: Str) -> Bool { @lines.any(line => line.words().has(word)) }

// The lines that don't have this word, which is a heading such as PAIR or a result such as passed.
pub fn Report.without(self, word: Str) -> List<Text> {
  @lines.filter(line => not line.words().has(word))
}

// Runs trials until the campaign is first covered, and returns their verdicts.
pub fn cover(key: Str, client: Client) -> List<Text> {
  var verdicts = List<Text>()
  while report_of(key).status() != "covered" { verdicts.push(finish(next_ticket(key), client)) }
  verdicts
}
