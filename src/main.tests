// These tests run the real main on a simulated network, disk and clock.
import tasks
import server/scenarios {
  checkpoint, close, count_writes_containing, day, move_clock, send_sigterm, start, write_bytes,
}
import ./clients { Client }
import ./scenes/steps {
  ask, finish, first_faults, first_trial, follow, give_up, join, next_ticket, recheck, replay,
  report_of, restart, ticket_in,
}

with scenarios

pub fn with_server(scene: fn()) {
  scenarios.run(main, settings: ["--listen", "127.0.0.1:8090"], scene)
}

// Starts the server on a data folder that has these files.
pub fn with_data(files: [(Str, [u8])], scene: fn()) {
  scenarios.run(main, autostart: false, settings: ["--listen", "127.0.0.1:8090"], () => {
    for (name, contents) in files { scenarios.write_file("data/{name}", contents) }
    start([])
    scene()
  })
}

test "a line that isn't a request closes the connection, and the lines after it aren't run" {
  with_server(() => {
    line = each(
      "HELLO",
      "",
      "JOIN now",
      "FOLLOW",
      "FOLLOW k k",
      "GET k",
      "GET k.1 1",
      "GET k.1 1 -1",
      "DONE k.1 abcd",
      "REPLAY k x",
      "RECHECK k",
      "RECHECK k x",
      "RECHECK k 417 418",
      "x".repeat(300),
    )
    reply = write_bytes("stranger", "{line}\nJOIN\n", 1s)
    expect reply.bytes() == "ERR syntax\n"
    expect reply.is_closed()
  })
}

test "a shutdown doesn't wait for an idle client" {
  with_server(() => {
    _ = join()
    since = checkpoint()
    send_sigterm()
    expect since.exit_codes() == [0]
    expect checkpoint().at - since.at < 1000
  })
}

test "a cut or a replacement closes the connection, and other faults leave it open" {
  with_server(() => {
    (number, closes) = each((819_21, true), (819_22, false), (819_23, true), (819_24, false))
    reply = write_bytes("client", "GET {replay(join(), number)}\n", 1s)
    expect reply.is_closed() == closes and reply.bytes().ends_with("END\n") != closes
  })
}

test "a blocked campaign's reproduction may pass, be unconfirmed or fail in those that follow" {
  with_server(() => {
    blocked = join()
    give_up(blocked, times: 3)
    report = report_of(blocked)
    expect report.status() == "blocked"

    (mended, erratic, broken) = (follow(blocked), follow(blocked), follow(blocked))
    expect finish(next_ticket(mended), Client()) == "PASS"
    give_up(erratic)
    expect finish(next_ticket(erratic), Client()) == "PASS"
    give_up(broken, times: 2)

    finding = "641 none 641 gave_up the client gave up"
    expect report_of(mended).without("PAIR")
      == ["STATUS exploring", "RECHECK 641 none passed", "END"]
    expect report_of(erratic).without("PAIR")
      == ["STATUS exploring", "UNCONFIRMED {finding}", "RECHECK 641 none unconfirmed", "END"]
    expect report_of(broken).without("PAIR")
      == ["STATUS blocked", "REPRODUCTION {finding}", "RECHECK 641 none failed", "END"]
    expect report_of(blocked) == report
    for key in [mended, erratic, broken] {
      expect report_of(follow(key)).without("PAIR")
        == ["STATUS rechecking", "RECHECK 641 none untested", "END"]
    }
  })
}

test "a search that's under way is followed, and then the two campaigns go their own ways" {
  with_server(() => {
    earlier = join()
    give_up(earlier)
    expect ask("joiner", "NEXT {earlier}") == "TRIAL 641 {earlier}.2"
    key = follow(earlier)
    report = report_of(key)
    expect report_of(key).without("PAIR")
      == ["STATUS rechecking", "RECHECK {first_trial} {first_faults} untested", "END"]

    expect ask("client", "GIVEUP {key}.2") == "ERR expired_ticket"
    expect ask("client", "GIVEUP {earlier}.2") == "FAIL gave_up the client gave up"
    give_up(earlier)
    expect report_of(earlier).status() == "blocked" and report_of(key) == report

    expect ask("joiner", "NEXT {key}") == "TRIAL {first_trial} {key}.1"
    expect finish(replay(key, first_trial), Client()) == "PASS"
    expect report_of(key) == report
    restart()
    expect report_of(key) == report
    expect ask("joiner", "NEXT {key}") == "TRIAL {first_trial} {key}.3"
  })
}

test "following a campaign that has had no trial is like joining" {
  with_server(() => {
    earlier = join()
    key = follow(earlier)
    expect key.size == 32 and key != earlier and count_writes_containing(key) == 0
    expect report_of(key) == report_of(earlier)
      and report_of(key).without("PAIR") == ["STATUS exploring", "END"]
    expect ask("joiner", "NEXT {key}") == "TRIAL {first_trial} {key}.1"
  })
}

test "FOLLOWs that race with a verdict each get a key, and a list from before it or after" {
  with_server(() => {
    key = join()
    give_up(key)
    requests = ["FOLLOW {key}", "GIVEUP {next_ticket(key)}", "FOLLOW {key}"]
    replies = simulate(only: [], () => tasks.map_index(3, i => ask("client-{i}", requests[i])))
    expect replies[0] != replies[2] and replies[1] == "FAIL gave_up the client gave up"
    for reply in [replies[0], replies[2]] {
      lines = report_of(reply.trim_prefix("KEY ")).without("PAIR")
      ["STATUS rechecking", line, "END"] = lines else panic("{reply}")
      expect line == "RECHECK {first_trial} {first_faults} untested"
        or line == "RECHECK 641 none untested"
    }

    give_up(key)
    expect report_of(key).status() == "blocked"
  })
}

test "whatever fails, a key from FOLLOW has its whole list, and the old campaign is as it was" {
  with_server(() => {
    earlier = join()
    give_up(earlier, times: 3)
    report = report_of(earlier)
    reply = simulate(() => ask("client", "FOLLOW {earlier}"))
    close("reader")
    expect report_of(earlier) == report
    if reply.strip_prefix("KEY ") is some(key) {
      expect report_of(key).without("PAIR")
        == ["STATUS rechecking", "RECHECK 641 none untested", "END"]
    }
  })
}

test "a covered campaign is rechecking until the numbers that were added are settled" {
  set_time_limit(120s)
  with_server(() => {
    key = join()
    for _ in 0..38 { expect finish(next_ticket(key), Client()) == "PASS" }
    expect report_of(key).without("passed") == ["STATUS covered", "END"]

    added = [recheck(key, 64121), recheck(key, 417)]
    expect added == ["RECHECK 64121 cut@first untested", "RECHECK 417 none untested"]
    expect report_of(key).without("passed") == ["STATUS rechecking", added[0], added[1], "END"]
    for number in [64121, 417] {
      line = ask("joiner", "NEXT {key}")
      expect line.starts_with("TRIAL {number} ") and finish(ticket_in(line), Client()) == "PASS"
    }

    expect report_of(key).without("PAIR")
      == ["STATUS covered", "RECHECK 64121 cut@first passed", "RECHECK 417 none passed", "END"]
    report = report_of(key)
    expect recheck(key, 64121) == "RECHECK 64121 cut@first passed" and report_of(key) == report
  })
}

test "RECHECK refuses an unknown key, and then a number that no trial has" {
  with_server(() => {
    key = join()
    for number in [99, 41715, 4174231] { expect recheck(key, number) == "ERR unknown_trial" }
    for number in [417, 99] { expect recheck("0".repeat(32), number) == "ERR unknown_key" }
    expect report_of(key).without("PAIR") == ["STATUS exploring", "END"]
  })
}

test "a list takes 200 numbers, which use none of the address's limit, and then it's full" {
  set_time_limit(120s)
  with_server(() => {
    key = join()
    lines = List.filled_by(200, at => "RECHECK {100 + at} none untested")
    for at, line in lines { expect recheck(key, 100 + at) == line }
    expect recheck(key, 300) == "ERR full" and recheck(key, 99) == "ERR unknown_trial"
    expect recheck(key, 100) == "RECHECK 100 none untested"
    expect ask("joiner", "JOIN").starts_with("KEY ")

    // A refusal counts as use.
    move_clock(day * 20)
    expect recheck(key, 300) == "ERR full"
    move_clock(day * 20)
    _ = join()
    expect report_of(key).without("PAIR") == ["STATUS rechecking"] + lines + ["END"]
  })
}

test "a ticket outlasts a RECHECK and a power failure, and its verdict doesn't settle the entry" {
  with_server(() => {
    key = join()
    ticket = next_ticket(key)
    entry = recheck(key, 417)
    expect report_of(key).without("PAIR") == ["STATUS rechecking", entry, "END"]
    restart()
    expect next_ticket(key) == ticket and finish(ticket, Client()) == "PASS"
    expect report_of(key).without("PAIR") == ["STATUS rechecking", entry, "END"]
    expect ask("joiner", "NEXT {key}") == "TRIAL 417 {key}.2"
  })
}

test "numbers that are added together are each listed once" {
  with_server(() => {
    key = join()
    requests = ["RECHECK {key} 417", "RECHECK {key} 819", "RECHECK {key} 0417"]
    replies = simulate(only: [], () => tasks.map_index(3, i => ask("client-{i}", requests[i])))
    (one, other) = ("RECHECK 417 none untested", "RECHECK 819 none untested")
    expect replies == [one, other, one]
    expect report_of(key).without("PAIR").sorted() == ["END", one, other, "STATUS rechecking"]
  })
}

test "a RECHECK that races with NEXT is settled only if NEXT gave its trial" {
  with_server(() => {
    key = join()
    requests = ["NEXT {key}", "RECHECK {key} 417"]
    replies = simulate(only: [], () => tasks.map_index(2, i => ask("client-{i}", requests[i])))
    (runs, outcome) = if replies[0].starts_with("TRIAL 417 ") {
      (2, "failed")
    } else {
      (3, "untested")
    }

    give_up(key, times: runs)
    report = report_of(key)
    expect report.status() == "blocked"
    expect report.without("PAIR")[2..] == ["RECHECK 417 none {outcome}", "END"]
  })
}

test "whatever fails, a number that was accepted is listed, and asking again lists it once" {
  with_server(() => {
    key = join()
    expect report_of(key).without("PAIR") == ["STATUS exploring", "END"]
    reply = simulate(() => ask("client", "RECHECK {key} 417"))
    restart()
    listed: List<Text> = ["STATUS rechecking", "RECHECK 417 none untested", "END"]
    if reply.starts_with("RECHECK") { expect report_of(key).without("PAIR") == listed }
    expect recheck(key, 417) == listed[1] and report_of(key).without("PAIR") == listed
  })
}
