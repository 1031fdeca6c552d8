// What a client is sent during a run, and how it's judged.
import codec
import tasks
import server/scenarios { close, power_loss, send_sigterm, set_disk_fault, start, write_bytes }
import ../clients { Client }
import ../main { with_server }
import ./steps { ask, finish, join, next_ticket, replay, report_of, take_step, ticket_in }

with scenarios

// File 819 is replaced at every stage, and these many pieces of its six versions go out whole.
const sent_of_each_version: List<Int> = [0, 1, 3, 3, 4, 5]

// Downloads that trial up to the point of sending DONE. Returns the ticket and the client.
fn fetch_six_versions() -> (Text, Client) {
  ticket = replay(join(), 819_13_23_33_43_53)
  var client = Client()
  while not client.is_done() { expect take_step(edit client, ticket) is none }
  (ticket, client)
}

test "a careful client passes a trial with every kind of fault, and a careless one is told why not" {
  with_server(() => {
    key = join()
    expect finish(replay(key, 819_11_22_33_34_42_51), Client()) == "PASS"
    expect finish(replay(key, 819_32), Client([:trusts_checks]))
      == "FAIL skipped_piece asked to resume version 1 at piece 3, but piece 2 hadn't been sent intact"
    expect ask("client", "GIVEUP {replay(key, 819)}") == "FAIL gave_up the client gave up"
  })
}

test "a client may name any version, however old, with any count of pieces that it was sent" {
  with_server(() => {
    (ticket, client) = fetch_six_versions()
    for at, sent in sent_of_each_version {
      for count in 0..=sent {
        reply = ask("late", "GET {ticket} {at + 1} {count}\r")
        first = if at + 1 == 6 { count } else { 0 }
        expect reply.starts_with("FILE 6 ") and reply.ends_with("END")
        for index in 0..5 { expect reply.contains("PIECE {index} ") == (index >= first) }
      }
    }

    expect finish(ticket, client) == "PASS"
  })
}

test "a client that claims one piece more than it was sent of any version is failed" {
  with_server(() => {
    (ticket, _) = fetch_six_versions()
    version = each(1..=6)
    sent = sent_of_each_version[version - 1]
    asked = "asked to resume version {version} at piece {sent + 1}"
    expect ask("client", "GET {ticket} {version} {sent + 1}")
      == "FAIL skipped_piece {asked}, but piece {sent} hadn't been sent intact"
  })
}

test "a client that names a version just outside those offered is failed" {
  with_server(() => {
    (ticket, _) = fetch_six_versions()
    version = each(0, 7)
    expect ask("client", "GET {ticket} {version} 0")
      == "FAIL unknown_version asked to resume version {version}, which was never offered"
  })
}

test "a checksum that's wrong by one bit fails, and the right one can't mend that" {
  with_server(() => {
    (ticket, client) = fetch_six_versions()
    var checksum = client.checksum()
    checksum[each(0, 16, 31)] ^= 1
    verdict = ask("client", "DONE {ticket} {codec.hex(checksum)}")
    expect verdict.starts_with("FAIL wrong_checksum ") and finish(ticket, client) == verdict
  })
}

test "a request that's refused doesn't count against the client" {
  with_server(() => {
    key = join()
    earlier = replay(key, 819)
    ticket = replay(key, 819)
    expect ask("client", "GIVEUP {earlier}") == "ERR expired_ticket"
    expect ask("client", "GIVEUP {key}.3") == "ERR expired_ticket"
    expect ask("client", "GIVEUP {"0".repeat(32)}.2") == "ERR unknown_key"
    expect ask("client", "REPLAY {key} 81999") == "ERR unknown_trial"
    expect ask("garbled", "DONE {ticket} 12") == "ERR syntax"

    set_disk_fault(:full)
    expect ask("unlucky", "GIVEUP {ticket}") == "ERR busy"
    set_disk_fault(:ok)
    expect finish(ticket, Client()) == "PASS"
  })
}

test "a trial number gives the same bytes to another campaign, and after a restart" {
  with_server(() => {
    first = write_bytes("ann", "GET {replay(join(), 287_31)}\n", 1s).bytes()
    send_sigterm()
    start([])
    close("joiner")
    expect write_bytes("bo", "GET {replay(join(), 287_31)}\n", 1s).bytes() == first
  })
}

test "the number that NEXT gives is that of the download which follows" {
  with_server(() => {
    line = ask("joiner", "NEXT {join()}")
    expect line.starts_with("TRIAL 641131421314254 ")
    (chosen, replayed) = (ticket_in(line), replay(join(), 641_13_14_21_31_42_54))
    for _ in 0..3 {
      expect ask("ann", "GET {chosen}") == ask("bo", "GET {replayed}")
      for connection in ["ann", "bo"] { close(connection) }
    }
  })
}

test "connections that share a ticket all pass" {
  with_server(() => {
    ticket = replay(join(), 819_21_33_52)
    verdicts =
      simulate(only: [], () => tasks.map_index(3, i => finish(ticket, Client(), "client-{i}")))
    expect verdicts == ["PASS", "PASS", "PASS"]
  })
}

test "requests for the next trial that arrive together get the same one" {
  with_server(() => {
    key = join()
    lines = simulate(only: [], () => tasks.map_index(3, i => ask("client-{i}", "NEXT {key}")))
    expect lines.all(line => line == lines[0]) and ticket_in(lines[0]) == "{key}.1"
  })
}

test "requests that race for a verdict are all told the same one" {
  with_server(() => {
    ticket = replay(join(), 819)
    var client = Client()
    while not client.is_done() { _ = take_step(edit client, ticket) }

    requests = [
      "DONE {ticket} {codec.hex(client.checksum())}",
      "GIVEUP {ticket}",
      "GET {ticket} 9 0",
    ]
    verdicts = simulate(only: [], () => tasks.map_index(3, i => ask("client-{i}", requests[i])))
    expect verdicts[0].starts_with("PASS") or verdicts[0].starts_with("FAIL")
    expect verdicts.all(verdict => verdict == verdicts[0])
  })
}

test "a verdict outlasts a power failure" {
  with_server(() => {
    ticket = replay(join(), 819)
    expect finish(ticket, Client()) == "PASS"
    power_loss()
    start([])
    expect ask("client", "GIVEUP {ticket}") == "PASS"
  })
}

test "whatever fails in the server, a careful client passes" {
  with_server(() => {
    ticket = replay(join(), 819_23_52)
    var client = Client()
    simulate(() => {
      for _ in 0..3 { expect take_step(edit client, ticket) is none }
    })

    expect finish(ticket, client) == "PASS"
  })
}

test "whatever fails, a failure that the client was told of is kept" {
  with_server(() => {
    key = join()
    ticket = next_ticket(key)
    reply = simulate(() => ask("client", "GIVEUP {ticket}"))
    status = report_of(key).without("untested")
    expect status == ["STATUS shrinking", "END"]
      or (status == ["STATUS exploring", "END"] and not reply.starts_with("FAIL"))
  })
}
