// RECHECK, and the numbers that it adds.
import tasks
import server/scenarios { day, move_clock }
import ../clients { Client }
import ../main { with_server }
import ./steps { ask, finish, give_up, join, next_ticket, recheck, report_of, restart, ticket_in }

with scenarios

test "a covered campaign is rechecking until the numbers that were added are settled" {
  set_time_limit(120s)
  with_server(() => {
    key = join()
    for _ in 0..38 { expect finish(next_ticket(key), Client()) == "PASS" }
    expect report_of(key).without("passed") == ["STATUS covered", "END"]

    added = [recheck(key, 64121), recheck(key, 417)]
    expect added == ["RECHECK 64121 cut@first untested", "RECHECK 417 none untested"]
    expect report_of(key).without("passed") == ["STATUS rechecking", added[0], added[1], "END"]
    for number in [64121, 417] {
      line = ask("joiner", "NEXT {key}")
      expect line.starts_with("TRIAL {number} ") and finish(ticket_in(line), Client()) == "PASS"
    }

    expect report_of(key).without("PAIR")
      == ["STATUS covered", "RECHECK 64121 cut@first passed", "RECHECK 417 none passed", "END"]
    report = report_of(key)
    expect recheck(key, 64121) == "RECHECK 64121 cut@first passed" and report_of(key) == report
  })
}

test "RECHECK refuses an unknown key, and then a number that no trial has" {
  with_server(() => {
    key = join()
    for number in [99, 41715, 4174231] { expect recheck(key, number) == "ERR unknown_trial" }
    for number in [417, 99] { expect recheck("0".repeat(32), number) == "ERR unknown_key" }
    expect report_of(key).without("PAIR") == ["STATUS exploring", "END"]
  })
}

test "a list takes 200 numbers, which use none of the address's limit, and then it's full" {
  set_time_limit(120s)
  with_server(() => {
    key = join()
    lines = List.filled_by(200, at => "RECHECK {100 + at} none untested")
    for at, line in lines { expect recheck(key, 100 + at) == line }
    expect recheck(key, 300) == "ERR full" and recheck(key, 99) == "ERR unknown_trial"
    expect recheck(key, 100) == "RECHECK 100 none untested"
    expect ask("joiner", "JOIN").starts_with("KEY ")

    // A refusal counts as use.
    move_clock(day * 20)
    expect recheck(key, 300) == "ERR full"
    move_clock(day * 20)
    _ = join()
    expect report_of(key).without("PAIR") == ["STATUS rechecking"] + lines + ["END"]
  })
}

test "a ticket outlasts a RECHECK and a power failure, and its verdict doesn't settle the entry" {
  with_server(() => {
    key = join()
    ticket = next_ticket(key)
    entry = recheck(key, 417)
    expect report_of(key).without("PAIR") == ["STATUS rechecking", entry, "END"]
    restart()
    expect next_ticket(key) == ticket and finish(ticket, Client()) == "PASS"
    expect report_of(key).without("PAIR") == ["STATUS rechecking", entry, "END"]
    expect ask("joiner", "NEXT {key}") == "TRIAL 417 {key}.2"
  })
}

test "numbers that are added together are each listed once" {
  with_server(() => {
    key = join()
    requests = ["RECHECK {key} 417", "RECHECK {key} 819", "RECHECK {key} 0417"]
    replies = simulate(only: [], () => tasks.map_index(3, i => ask("client-{i}", requests[i])))
    (one, other) = ("RECHECK 417 none untested", "RECHECK 819 none untested")
    expect replies == [one, other, one]
    expect report_of(key).without("PAIR").sorted() == ["END", one, other, "STATUS rechecking"]
  })
}

test "a RECHECK that races with NEXT is settled only if NEXT gave its trial" {
  with_server(() => {
    key = join()
    requests = ["NEXT {key}", "RECHECK {key} 417"]
    replies = simulate(only: [], () => tasks.map_index(2, i => ask("client-{i}", requests[i])))
    (runs, outcome) = if replies[0].starts_with("TRIAL 417 ") {
      (2, "failed")
    } else {
      (3, "untested")
    }

    give_up(key, times: runs)
    report = report_of(key)
    expect report.status() == "blocked"
    expect report.without("PAIR")[2..] == ["RECHECK 417 none {outcome}", "END"]
  })
}

test "whatever fails, a number that was accepted is listed, and asking again lists it once" {
  with_server(() => {
    key = join()
    expect report_of(key).without("PAIR") == ["STATUS exploring", "END"]
    reply = simulate(() => ask("client", "RECHECK {key} 417"))
    restart()
    listed: List<Text> = ["STATUS rechecking", "RECHECK 417 none untested", "END"]
    if reply.starts_with("RECHECK") { expect report_of(key).without("PAIR") == listed }
    expect recheck(key, 417) == listed[1] and report_of(key).without("PAIR") == listed
  })
}
