// These tests run the real main on a simulated network, disk and clock. The ones here are
// about connections, and scenes/ has the rest, in a file for each subject.
import server/scenarios { checkpoint, send_sigterm, start, write_bytes }
import ./clients { Client }
import ./scenes/steps { ask, finish, join, replay }

with scenarios

pub fn with_server(scene: fn()) {
  scenarios.run(main, settings: ["--listen", "127.0.0.1:8090"], scene)
}

// Starts the server on a data folder that has these files.
pub fn with_data(files: [(Str, [u8])], scene: fn()) {
  scenarios.run(main, autostart: false, settings: ["--listen", "127.0.0.1:8090"], () => {
    for (name, contents) in files { scenarios.write_file("data/{name}", contents) }
    start([])
    scene()
  })
}

test "a line that isn't a request closes the connection, and the lines after it aren't run" {
  with_server(() => {
    line = each(
      "HELLO",
      "",
      "JOIN now",
      "FOLLOW",
      "FOLLOW k k",
      "GET k",
      "GET k.1 1",
      "GET k.1 1 -1",
      "DONE k.1 abcd",
      "REPLAY k x",
      "RECHECK k",
      "RECHECK k x",
      "RECHECK k 417 418",
      "x".repeat(300),
    )
    reply = write_bytes("stranger", "{line}\nJOIN\n", 1s)
    expect reply.bytes() == "ERR syntax\n"
    expect reply.is_closed()
  })
}

test "a request may have 256 bytes, whichever way its line ends, and no more" {
  with_server(() => {
    ending = each("\n", "\r\n")
    expect write_bytes("ann", "JOIN{" ".repeat(252)}{ending}", 1s).bytes().starts_with("KEY ")
    expect write_bytes("bo", "JOIN{" ".repeat(253)}{ending}", 1s).bytes() == "ERR syntax\n"
  })
}

test "a line that looks like HTTP gets no reply if it's the first, and ERR syntax if it isn't" {
  with_server(() => {
    reply = write_bytes("browser", "GET / HTTP/1.1\r\n", 1s)
    expect reply.bytes().is_empty() and reply.is_closed()

    expect ask("client", "JOIN").starts_with("KEY ")
    expect ask("client", "GET / HTTP/1.1") == "ERR syntax"
  })
}

test "a shutdown doesn't wait for an idle client" {
  with_server(() => {
    _ = join()
    since = checkpoint()
    send_sigterm()
    expect since.exit_codes() == [0]
    expect checkpoint().at - since.at < 1000
  })
}

test "a cut or a replacement closes the connection, and other faults leave it open" {
  with_server(() => {
    (number, closes) = each((819_21, true), (819_22, false), (819_23, true), (819_24, false))
    reply = write_bytes("client", "GET {replay(join(), number)}\n", 1s)
    expect reply.is_closed() == closes and reply.bytes().ends_with("END\n") != closes
  })
}

test "a request that's queued behind a cut reply isn't carried out" {
  with_server(() => {
    ticket = replay(join(), 819_31)
    reply = write_bytes("hasty", "GET {ticket}\nGIVEUP {ticket}\n", 1s)
    expect reply.bytes().starts_with("FILE ") and reply.is_closed()
    expect not reply.bytes().contains("END\n") and not reply.bytes().contains("FAIL ")
    expect finish(ticket, Client()) == "PASS"
  })
}

test "a request that's queued behind a damaged reply is answered after it" {
  with_server(() => {
    ticket = replay(join(), 819_32)
    reply = write_bytes("hasty", "GET {ticket}\nGIVEUP {ticket}\n", 1s)
    expect reply.bytes().ends_with("END\nFAIL gave_up the client gave up\n")
  })
}
