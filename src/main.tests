// These tests run the real main on a simulated network, disk and clock.
import tasks
import server/scenarios {
  checkpoint, close, count_writes_containing, day, move_clock, send_sigterm, start, write_bytes,
}
import ./clients { Client, Trouble }
import ./scenes/steps {
  ask, cover, finish, first_faults, first_trial, follow, give_up, has_campaign, join, next_ticket,
  recheck, replay, report_of, restart, ticket_in,
}

with scenarios

pub fn with_server(scene: fn()) {
  scenarios.run(main, settings: ["--listen", "127.0.0.1:8090"], scene)
}

// Starts the server on a data folder that has these files.
pub fn with_data(files: [(Str, [u8])], scene: fn()) {
  scenarios.run(main, autostart: false, settings: ["--listen", "127.0.0.1:8090"], () => {
    for (name, contents) in files { scenarios.write_file("data/{name}", contents) }
    start([])
    scene()
  })
}

test "a line that isn't a request closes the connection, and the lines after it aren't run" {
  with_server(() => {
    line = each(
      "HELLO",
      "",
      "JOIN now",
      "FOLLOW",
      "FOLLOW k k",
      "GET k",
      "GET k.1 1",
      "GET k.1 1 -1",
      "DONE k.1 abcd",
      "REPLAY k x",
      "RECHECK k",
      "RECHECK k x",
      "RECHECK k 417 418",
      "x".repeat(300),
    )
    reply = write_bytes("stranger", "{line}\nJOIN\n", 1s)
    expect reply.bytes() == "ERR syntax\n"
    expect reply.is_closed()
  })
}

test "a shutdown doesn't wait for an idle client" {
  with_server(() => {
    _ = join()
    since = checkpoint()
    send_sigterm()
    expect since.exit_codes() == [0]
    expect checkpoint().at - since.at < 1000
  })
}

test "a cut or a replacement closes the connection, and other faults leave it open" {
  with_server(() => {
    (number, closes) = each((819_21, true), (819_22, false), (819_23, true), (819_24, false))
    reply = write_bytes("client", "GET {replay(join(), number)}\n", 1s)
    expect reply.is_closed() == closes and reply.bytes().ends_with("END\n") != closes
  })
}

test "a careful client covers every pair in 38 trials, and no other campaign is touched" {
  set_time_limit(120s)
  with_server(() => {
    client = each(Client(), Client(starts_over_after: Trouble.all), Client(resumes: false))
    (key, other_key) = (join(), join())
    for _ in 0..38 {
      expect report_of(key).status() == "exploring"
      expect finish(next_ticket(key), client) == "PASS"
    }

    expect report_of(key).without("passed") == ["STATUS covered", "END"]
    expect report_of(other_key).without("untested") == ["STATUS exploring", "END"]
    expect not has_campaign("0".repeat(32))
  })
}

test "a client that leaves part of a cut piece in its file is shown a cut that it fails" {
  set_time_limit(120s)
  with_server(() => {
    expect finish(replay(join(), 641_21), Client([:leaves_cut_bytes])).starts_with("FAIL")

    key = join()
    _ = cover(key, Client([:leaves_cut_bytes]))
    expect report_of(key).without("passed").any(line => line.starts_with("PAIR cut@"))
  })
}

test "a client that gives up inside the middle piece's line is told that it failed cut@middle" {
  set_time_limit(120s)
  with_server(() => {
    client = Client([:quits_in_middle_line])
    expect finish(replay(join(), 100_31), client) == "FAIL gave_up the client gave up"

    key = join()
    _ = cover(key, client)
    expect report_of(key).without("passed").has("PAIR cut@middle failed")
  })
}

test "a failure is reported once it has been shrunk, even across power failures" {
  with_server(() => {
    key = join()
    while finish(next_ticket(key), Client([:keeps_old_version])) == "PASS" {}
    while report_of(key).status() == "shrinking" {
      expect not report_of(key).has("REPRODUCTION")
      _ = finish(next_ticket(key), Client([:keeps_old_version]))
      restart()
    }

    reason = "wrong_checksum the checksum isn't that of the file's latest version"
    expect report_of(key).without("untested").filter(line => not line.ends_with("passed")) == [
      "STATUS exploring",
      "PAIR replace@resume failed",
      "REPRODUCTION 72143 replace@resume 721111231344351 {reason}",
      "END",
    ]
    expect finish(replay(key, 72143), Client([:keeps_old_version])) == "FAIL {reason}"
  })
}

// Plays out the search that follows one stray GIVEUP on a campaign's first trial, and then the
// rest.
fn expect_stray_is_unconfirmed(key: Str) {
  while not ask("joiner", "NEXT {key}").starts_with("TRIAL {first_trial} ") {
    expect report_of(key).status() == "shrinking"
    expect finish(next_ticket(key), Client()) == "PASS"
  }

  ticket = next_ticket(key)
  expect ticket != "{key}.1" and report_of(key).status() == "shrinking"
  restart()
  expect next_ticket(key) == ticket and report_of(key).status() == "shrinking"
  expect finish(ticket, Client()) == "PASS"

  while report_of(key).status() == "exploring" {
    expect finish(next_ticket(key), Client()) == "PASS"
  }

  restart()
  named = "{first_trial} {first_faults} {first_trial}"
  expect report_of(key).without("passed")
    == ["STATUS covered", "UNCONFIRMED {named} gave_up the client gave up", "END"]
}

test "one stray GIVEUP isn't a reproduction" {
  set_time_limit(120s)
  with_server(() => {
    key = join()
    _ = ask("client", "GIVEUP {next_ticket(key)}")
    expect_stray_is_unconfirmed(key)
  })
}

test "two stray GIVEUPs in a row don't block the campaign" {
  with_server(() => {
    key = join()
    for _ in 0..2 { _ = ask("client", "GIVEUP {next_ticket(key)}") }
    expect ask("joiner", "NEXT {key}") == "TRIAL 641 {key}.3"
    expect finish("{key}.3", Client()) == "PASS"
    expect ask("joiner", "NEXT {key}") == "TRIAL {first_trial} {key}.4"
    expect finish("{key}.4", Client()) == "PASS"
    expect report_of(key).without("untested") == [
      "STATUS exploring",
      "UNCONFIRMED 641 none 641131421314254 gave_up the client gave up",
      "END",
    ]
  })
}

test "a client that fails twice with no faults is blocked, for the second reason" {
  with_server(() => {
    key = join()
    for _ in 0..2 { _ = ask("client", "GIVEUP {next_ticket(key)}") }
    reason = "incomplete finished before piece 0 of version 1 had been sent intact"
    expect ask("client", "DONE {next_ticket(key)} {"0".repeat(64)}") == "FAIL {reason}"
    expect report_of(key).without("untested")
      == ["STATUS blocked", "REPRODUCTION 641 none 641131421314254 {reason}", "END"]
  })
}

// A data folder that was written before pairs had forms, by the build that saved/0001 describes.
const data_before_forms = embed "data_before_forms/"

// The key of a covered campaign of the example client with its bug compares-only-size.
const covered_before_forms = "8e825481c886cb52a39b0eb10d5350b6"

// The key of a campaign whose client has just given up on its first trial.
const shrinking_before_forms = "e48eda3e3043372da7b64d048a63e4d3"

test "a campaign saved before forms keeps its reproductions, and retests cuts and replacements" {
  set_time_limit(120s)
  with_data(data_before_forms, () => {
    wrong = "wrong_checksum the checksum isn't that of the file's latest version"
    skipped = "skipped_piece asked to resume version 2 at piece 116, but piece 110"
    reproductions: List<Text> = [
      "REPRODUCTION 72143 replace@resume 721111231344351 {wrong}",
      "REPRODUCTION 37723 replace@first 377131422233342 {wrong}",
      "REPRODUCTION 79753 replace@last 797121424313353 {skipped} hadn't been sent intact",
      "END",
    ]
    report = report_of(covered_before_forms).without("passed")
    expect report[11..] == reproductions
    expect report[..11] == [
      "STATUS exploring",
      "PAIR cut@opening untested",
      "PAIR replace@opening untested",
      "PAIR cut@first untested",
      "PAIR replace@first failed",
      "PAIR cut@middle untested",
      "PAIR replace@middle untested",
      "PAIR cut@resume untested",
      "PAIR replace@resume failed",
      "PAIR cut@last untested",
      "PAIR replace@last failed",
    ]

    expect cover(covered_before_forms, Client()).all(verdict => verdict == "PASS")
    restart()
    later = report_of(covered_before_forms).without("passed")
    expect later[0] == "STATUS covered" and later[4..] == reproductions
  })
}

test "a search that was saved before forms ends with a rerun" {
  set_time_limit(120s)
  with_data(data_before_forms, () => expect_stray_is_unconfirmed(shrinking_before_forms))
}

test "a blocked campaign's reproduction may pass, be unconfirmed or fail in those that follow" {
  with_server(() => {
    blocked = join()
    give_up(blocked, times: 3)
    report = report_of(blocked)
    expect report.status() == "blocked"

    (mended, erratic, broken) = (follow(blocked), follow(blocked), follow(blocked))
    expect finish(next_ticket(mended), Client()) == "PASS"
    give_up(erratic)
    expect finish(next_ticket(erratic), Client()) == "PASS"
    give_up(broken, times: 2)

    finding = "641 none 641 gave_up the client gave up"
    expect report_of(mended).without("PAIR")
      == ["STATUS exploring", "RECHECK 641 none passed", "END"]
    expect report_of(erratic).without("PAIR")
      == ["STATUS exploring", "UNCONFIRMED {finding}", "RECHECK 641 none unconfirmed", "END"]
    expect report_of(broken).without("PAIR")
      == ["STATUS blocked", "REPRODUCTION {finding}", "RECHECK 641 none failed", "END"]
    expect report_of(blocked) == report
    for key in [mended, erratic, broken] {
      expect report_of(follow(key)).without("PAIR")
        == ["STATUS rechecking", "RECHECK 641 none untested", "END"]
    }
  })
}

test "a search that's under way is followed, and then the two campaigns go their own ways" {
  with_server(() => {
    earlier = join()
    give_up(earlier)
    expect ask("joiner", "NEXT {earlier}") == "TRIAL 641 {earlier}.2"
    key = follow(earlier)
    report = report_of(key)
    expect report_of(key).without("PAIR")
      == ["STATUS rechecking", "RECHECK {first_trial} {first_faults} untested", "END"]

    expect ask("client", "GIVEUP {key}.2") == "ERR expired_ticket"
    expect ask("client", "GIVEUP {earlier}.2") == "FAIL gave_up the client gave up"
    give_up(earlier)
    expect report_of(earlier).status() == "blocked" and report_of(key) == report

    expect ask("joiner", "NEXT {key}") == "TRIAL {first_trial} {key}.1"
    expect finish(replay(key, first_trial), Client()) == "PASS"
    expect report_of(key) == report
    restart()
    expect report_of(key) == report
    expect ask("joiner", "NEXT {key}") == "TRIAL {first_trial} {key}.3"
  })
}

test "following a campaign that has had no trial is like joining" {
  with_server(() => {
    earlier = join()
    key = follow(earlier)
    expect key.size == 32 and key != earlier and count_writes_containing(key) == 0
    expect report_of(key) == report_of(earlier)
      and report_of(key).without("PAIR") == ["STATUS exploring", "END"]
    expect ask("joiner", "NEXT {key}") == "TRIAL {first_trial} {key}.1"
  })
}

test "FOLLOWs that race with a verdict each get a key, and a list from before it or after" {
  with_server(() => {
    key = join()
    give_up(key)
    requests = ["FOLLOW {key}", "GIVEUP {next_ticket(key)}", "FOLLOW {key}"]
    replies = simulate(only: [], () => tasks.map_index(3, i => ask("client-{i}", requests[i])))
    expect replies[0] != replies[2] and replies[1] == "FAIL gave_up the client gave up"
    for reply in [replies[0], replies[2]] {
      lines = report_of(reply.trim_prefix("KEY ")).without("PAIR")
      ["STATUS rechecking", line, "END"] = lines else panic("{reply}")
      expect line == "RECHECK {first_trial} {first_faults} untested"
        or line == "RECHECK 641 none untested"
    }

    give_up(key)
    expect report_of(key).status() == "blocked"
  })
}

test "whatever fails, a key from FOLLOW has its whole list, and the old campaign is as it was" {
  with_server(() => {
    earlier = join()
    give_up(earlier, times: 3)
    report = report_of(earlier)
    reply = simulate(() => ask("client", "FOLLOW {earlier}"))
    close("reader")
    expect report_of(earlier) == report
    if reply.strip_prefix("KEY ") is some(key) {
      expect report_of(key).without("PAIR")
        == ["STATUS rechecking", "RECHECK 641 none untested", "END"]
    }
  })
}

test "a campaign that was saved before forms can be followed" {
  with_data(data_before_forms, () => {
    expect report_of(follow(covered_before_forms)).without("PAIR") == [
      "STATUS rechecking",
      "RECHECK 72143 replace@resume untested",
      "RECHECK 37723 replace@first untested",
      "RECHECK 79753 replace@last untested",
      "END",
    ]
  })
}

test "a search that was saved before forms can be followed" {
  with_data(data_before_forms, () => {
    expect report_of(follow(shrinking_before_forms)).without("PAIR")
      == ["STATUS rechecking", "RECHECK {first_trial} {first_faults} untested", "END"]
  })
}

test "a covered campaign is rechecking until the numbers that were added are settled" {
  set_time_limit(120s)
  with_server(() => {
    key = join()
    for _ in 0..38 { expect finish(next_ticket(key), Client()) == "PASS" }
    expect report_of(key).without("passed") == ["STATUS covered", "END"]

    added = [recheck(key, 64121), recheck(key, 417)]
    expect added == ["RECHECK 64121 cut@first untested", "RECHECK 417 none untested"]
    expect report_of(key).without("passed") == ["STATUS rechecking", added[0], added[1], "END"]
    for number in [64121, 417] {
      line = ask("joiner", "NEXT {key}")
      expect line.starts_with("TRIAL {number} ") and finish(ticket_in(line), Client()) == "PASS"
    }

    expect report_of(key).without("PAIR")
      == ["STATUS covered", "RECHECK 64121 cut@first passed", "RECHECK 417 none passed", "END"]
    report = report_of(key)
    expect recheck(key, 64121) == "RECHECK 64121 cut@first passed" and report_of(key) == report
  })
}

test "RECHECK refuses an unknown key, and then a number that no trial has" {
  with_server(() => {
    key = join()
    for number in [99, 41715, 4174231] { expect recheck(key, number) == "ERR unknown_trial" }
    for number in [417, 99] { expect recheck("0".repeat(32), number) == "ERR unknown_key" }
    expect report_of(key).without("PAIR") == ["STATUS exploring", "END"]
  })
}

test "a list takes 200 numbers, which use none of the address's limit, and then it's full" {
  set_time_limit(120s)
  with_server(() => {
    key = join()
    lines = List.filled_by(200, at => "RECHECK {100 + at} none untested")
    for at, line in lines { expect recheck(key, 100 + at) == line }
    expect recheck(key, 300) == "ERR full" and recheck(key, 99) == "ERR unknown_trial"
    expect recheck(key, 100) == "RECHECK 100 none untested"
    expect ask("joiner", "JOIN").starts_with("KEY ")

    // A refusal counts as use.
    move_clock(day * 20)
    expect recheck(key, 300) == "ERR full"
    move_clock(day * 20)
    _ = join()
    expect report_of(key).without("PAIR") == ["STATUS rechecking"] + lines + ["END"]
  })
}

test "a ticket outlasts a RECHECK and a power failure, and its verdict doesn't settle the entry" {
  with_server(() => {
    key = join()
    ticket = next_ticket(key)
    entry = recheck(key, 417)
    expect report_of(key).without("PAIR") == ["STATUS rechecking", entry, "END"]
    restart()
    expect next_ticket(key) == ticket and finish(ticket, Client()) == "PASS"
    expect report_of(key).without("PAIR") == ["STATUS rechecking", entry, "END"]
    expect ask("joiner", "NEXT {key}") == "TRIAL 417 {key}.2"
  })
}

test "numbers that are added together are each listed once" {
  with_server(() => {
    key = join()
    requests = ["RECHECK {key} 417", "RECHECK {key} 819", "RECHECK {key} 0417"]
    replies = simulate(only: [], () => tasks.map_index(3, i => ask("client-{i}", requests[i])))
    (one, other) = ("RECHECK 417 none untested", "RECHECK 819 none untested")
    expect replies == [one, other, one]
    expect report_of(key).without("PAIR").sorted() == ["END", one, other, "STATUS rechecking"]
  })
}

test "a RECHECK that races with NEXT is settled only if NEXT gave its trial" {
  with_server(() => {
    key = join()
    requests = ["NEXT {key}", "RECHECK {key} 417"]
    replies = simulate(only: [], () => tasks.map_index(2, i => ask("client-{i}", requests[i])))
    (runs, outcome) = if replies[0].starts_with("TRIAL 417 ") {
      (2, "failed")
    } else {
      (3, "untested")
    }

    give_up(key, times: runs)
    report = report_of(key)
    expect report.status() == "blocked"
    expect report.without("PAIR")[2..] == ["RECHECK 417 none {outcome}", "END"]
  })
}

test "whatever fails, a number that was accepted is listed, and asking again lists it once" {
  with_server(() => {
    key = join()
    expect report_of(key).without("PAIR") == ["STATUS exploring", "END"]
    reply = simulate(() => ask("client", "RECHECK {key} 417"))
    restart()
    listed: List<Text> = ["STATUS rechecking", "RECHECK 417 none untested", "END"]
    if reply.starts_with("RECHECK") { expect report_of(key).without("PAIR") == listed }
    expect recheck(key, 417) == listed[1] and report_of(key).without("PAIR") == listed
  })
}

test "a search that was saved before forms doesn't settle a number that's added" {
  with_data(data_before_forms, () => {
    entry = recheck(shrinking_before_forms, 641)
    give_up(shrinking_before_forms, times: 2)
    expect report_of(shrinking_before_forms).status() == "blocked"
    expect report_of(shrinking_before_forms).without("PAIR")[2..] == [entry, "END"]
    expect finish(next_ticket(shrinking_before_forms), Client()) == "PASS"
    expect report_of(shrinking_before_forms).without("PAIR")[2..]
      == ["RECHECK 641 none passed", "END"]
  })
}

test "a client that doubles piece 0 has failed repeat@first, though it starts over after a cut" {
  set_time_limit(120s)
  with_server(() => {
    client = Client([:doubles_first_piece], starts_over_after: [:closed])
    expect finish(replay(join(), 417_24), client).starts_with("FAIL wrong_checksum ")

    key = join()
    _ = cover(key, client)
    report = report_of(key).without("passed")
    expect report.filter(line => line.starts_with("PAIR ")) == ["PAIR repeat@first failed"]
    expect report.size == 4
    expect report[2].words().list() is ["REPRODUCTION", _, "repeat@first", _, "wrong_checksum", ..]
  })
}

test "a client that doubles any piece fails each such pair, though it starts over after damage" {
  set_time_limit(120s)
  with_server(() => {
    key = join()
    _ = cover(key, Client([:doubles_any_piece], starts_over_after: [:closed, :damaged]))
    expect report_of(key).without("passed").filter(line => line.starts_with("PAIR "))
      == ["PAIR repeat@first failed", "PAIR repeat@middle failed", "PAIR repeat@last failed"]
  })
}

// A data folder that was written before a form had to be passed alone, by the build that saved/0005
// describes.
const data_before_lone_passes = embed "data_before_lone_passes/"

// The key of a campaign that was covered by twelve trials of six faults each.
const covered_before_lone_passes = "2f27dd968f15f5c87c51d71f4ac5f39b"

test "pairs that were saved as passed among other faults stay passed, until they're followed" {
  with_data(data_before_lone_passes, () => {
    expect report_of(covered_before_lone_passes).without("passed") == ["STATUS covered", "END"]
    expect report_of(follow(covered_before_lone_passes)).without("untested")
      == ["STATUS exploring", "END"]
  })
}

const resume_faults = "cut@resume,damage@resume,replace@resume"

// Runs trials until the search ends, for a client that gives up on 556414243 and on no other.
fn expect_real_failure_is_found(key: Str) {
  while report_of(key).status() == "shrinking" {
    line = ask("joiner", "NEXT {key}")
    if line.starts_with("TRIAL 556414243 ") {
      give_up(key)
    } else {
      expect finish(ticket_in(line), Client()) == "PASS"
    }

    restart()
  }

  expect report_of(key).without("PAIR") == [
    "STATUS exploring",
    "REPRODUCTION 556414243 {resume_faults} 556414243 gave_up the client gave up",
    "UNCONFIRMED 556 none 556414243 gave_up the client gave up",
    "RECHECK 556414243 {resume_faults} failed",
    "END",
  ]
}

test "a stray failure during a search doesn't hide the real one that started it" {
  with_server(() => {
    key = join()
    _ = recheck(key, 556414243)
    give_up(key, times: 2)
    expect_real_failure_is_found(key)
  })
}

// The key of a campaign whose client has given up on the entry 556414243, and then on 556.
const shrinking_before_lone_passes = "d561f4559f2ddf59729f1ee6a00e9d2d"

test "a stray failure doesn't hide the real one in a search that was saved before lone passes" {
  with_data(
    data_before_lone_passes,
    () => expect_real_failure_is_found(shrinking_before_lone_passes),
  )
}

test "after two strays, an entry is unconfirmed only once the client has passed it" {
  with_server(() => {
    key = join()
    _ = recheck(key, 556414243)
    give_up(key, times: 2)
    for number in [556, 556414243] {
      expect report_of(key).status() == "shrinking"
      line = ask("joiner", "NEXT {key}")
      expect line.starts_with("TRIAL {number} ") and finish(ticket_in(line), Client()) == "PASS"
    }

    expect report_of(key).without("PAIR") == [
      "STATUS exploring",
      "UNCONFIRMED 556 none 556414243 gave_up the client gave up",
      "RECHECK 556414243 {resume_faults} unconfirmed",
      "END",
    ]
  })
}
