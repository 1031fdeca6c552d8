// These tests run the real main on a simulated network, disk and clock.
import server/scenarios { checkpoint, count_writes_containing, send_sigterm, write_bytes }

with scenarios

fn with_server(scene: fn()) {
  scenarios.run(main, settings: ["--listen", "127.0.0.1:8090"], scene)
}

// Sends a request on the named connection, which stays open, and returns the reply as text.
fn ask(connection: Str, request: Str) -> Text {
  write_bytes(connection, "{request}\n", 10s).bytes().utf8_lossy().trim_end()
}

fn join() -> Text {
  ask("joiner", "JOIN").strip_prefix("KEY ") else panic("no key was given")
}

test "each campaign gets its own key, which is never written to disk" {
  with_server(() => {
    key = join()
    expect key.size == 32 and join() != key
    expect count_writes_containing(key) == 0
  })
}

test "a line that isn't a request closes the connection, and the lines after it aren't run" {
  with_server(() => {
    line = each("HELLO", "", "JOIN now", "x".repeat(300))
    reply = write_bytes("stranger", "{line}\nJOIN\n", 1s)
    expect reply.bytes() == "ERR syntax\n"
    expect reply.is_closed()
  })
}

test "a shutdown doesn't wait for an idle client" {
  with_server(() => {
    _ = join()
    since = checkpoint()
    send_sigterm()
    expect since.exit_codes() == [0]
    expect checkpoint().at - since.at < 1000
  })
}
