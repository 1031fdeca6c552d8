// These tests run the real main on a simulated network, disk and clock. The ones here are
// about connections, and scenes/ has the rest, in a file for each subject.
import server/scenarios { checkpoint, send_sigterm, start, write_bytes }
import ./scenes/steps { join, replay }

with scenarios

pub fn with_server(scene: fn()) {
  scenarios.run(main, settings: ["--listen", "127.0.0.1:8090"], scene)
}

// Starts the server on a data folder that has these files.
pub fn with_data(files: [(Str, [u8])], scene: fn()) {
  scenarios.run(main, autostart: false, settings: ["--listen", "127.0.0.1:8090"], () => {
    for (name, contents) in files { scenarios.write_file("data/{name}", contents) }
    start([])
    scene()
  })
}

test "a line that isn't a request closes the connection, and the lines after it aren't run" {
  with_server(() => {
    line = each(
      "HELLO",
      "",
      "JOIN now",
      "FOLLOW",
      "FOLLOW k k",
      "GET k",
      "GET k.1 1",
      "GET k.1 1 -1",
      "DONE k.1 abcd",
      "REPLAY k x",
      "RECHECK k",
      "RECHECK k x",
      "RECHECK k 417 418",
      "x".repeat(300),
    )
    reply = write_bytes("stranger", "{line}\nJOIN\n", 1s)
    expect reply.bytes() == "ERR syntax\n"
    expect reply.is_closed()
  })
}

test "a shutdown doesn't wait for an idle client" {
  with_server(() => {
    _ = join()
    since = checkpoint()
    send_sigterm()
    expect since.exit_codes() == [0]
    expect checkpoint().at - since.at < 1000
  })
}

test "a cut or a replacement closes the connection, and other faults leave it open" {
  with_server(() => {
    (number, closes) = each((819_21, true), (819_22, false), (819_23, true), (819_24, false))
    reply = write_bytes("client", "GET {replay(join(), number)}\n", 1s)
    expect reply.is_closed() == closes and reply.bytes().ends_with("END\n") != closes
  })
}
