// Reads a client's requests. PROTOCOL.md describes them.

pub type Request = join

// Returns none if the line isn't a request.
pub fn parse(line: [u8]) -> Request? {
  match (try line.utf8()).words().list() {
    ["JOIN"] => :join
    else => none
  }
}
