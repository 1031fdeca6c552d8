// What a key opens, and how long its campaign is kept.
import server/scenarios { close, count_writes_containing, day, move_clock, wait }
import ../clients { Client }
import ../main { with_server }
import ./steps {
  ask, ask_many, finish, follow, give_up, has_campaign, join, next_ticket, replay, report_of,
  requests_with,
}

with scenarios

// All that a new campaign is told in answer to those requests, and to some that are refused.
fn transcript() -> List<Text> {
  key = join()
  requests = requests_with(key) + requests_with(key) + requests_with("0".repeat(32))
  requests.map(request => {
    reply = ask("outsider", request)
    close("outsider")
    if reply.starts_with("KEY ") { "KEY of {reply.size} bytes" } else { reply.replace(key, "KEY") }
  })
}

test "each campaign gets its own key, which is never written to disk" {
  with_server(() => {
    key = join()
    expect key.size == 32 and join() != key
    expect count_writes_containing(key) == 0
  })
}

test "a key that's nearly right opens nothing, and disturbs nothing" {
  with_server(() => {
    key = join()
    ticket = replay(key, 819)
    var near_misses: List<Text> = [key[..31], key[1..], key + "0", key.upper_ascii()]
    for at in 0..key.size {
      near_misses.push("{key[..at]}{if key[at] == '0' { "1" } else { "0" }}{key[at + 1..]}")
    }

    for wrong_key in near_misses {
      for request in requests_with(wrong_key) {
        expect ask("stranger", request) == "ERR unknown_key"
      }
    }

    expect finish(ticket, Client()) == "PASS"
  })
}

test "nothing that a campaign is told depends on another's results" {
  with_server(() => {
    alone = transcript()
    key = join()
    expect finish(next_ticket(key), Client()) == "PASS"
    for _ in 0..3 { _ = ask("client", "GIVEUP {next_ticket(key)}") }
    report = report_of(key)

    expect report.has("REPRODUCTION") and transcript() == alone
    expect report_of(key) == report
  })
}

test "a campaign is removed only after 30 days without use" {
  with_server(() => {
    (used, unused) = (join(), join())
    move_clock(day * 30 - 1m)
    _ = join()
    _ = next_ticket(used)
    expect has_campaign(unused)

    move_clock(2m)
    _ = join()
    expect not has_campaign(unused)
    expect has_campaign(used)
  })
}

test "a campaign whose requests are refused is still in use" {
  with_server(() => {
    key = join()
    earlier = replay(key, 819)
    _ = replay(key, 819)
    move_clock(day * 20)
    expect ask("client", "GET {earlier}") == "ERR expired_ticket"

    move_clock(day * 20)
    _ = join()
    expect has_campaign(key)
  })
}

test "any request but REPORT keeps a campaign for 30 more days, whatever its answer" {
  with_server(() => {
    key = join()
    for _ in 0..each(0, 1, 2) { _ = replay(key, 819) }  // Ticket 1 is early, current or expired.
    requests = requests_with(key) + ["REPLAY {key} 81999", "RECHECK {key} 81999"]
    request = requests[each(0..requests.size)]
    move_clock(day * 20)
    _ = ask("client", request)

    move_clock(day * 20)
    _ = join()
    expect has_campaign(key) != request.starts_with("REPORT")
  })
}

test "a FOLLOW that's over the limit still counts as use" {
  with_server(() => {
    (used, unused) = (join(), join())
    _ = ask_many("JOIN", 198)
    move_clock(day * 20)
    expect ask("greedy", "FOLLOW {used}") == "ERR too_many"

    move_clock(day * 20)
    wait(4m)
    close("joiner")
    for _ in 0..2 { _ = join() }  // Each removes up to 100.
    expect has_campaign(used) and not has_campaign(unused)
  })
}

test "FOLLOW doesn't clear out the campaign that it follows, and either may go without the other" {
  with_server(() => {
    earlier = join()
    give_up(earlier, times: 3)
    move_clock(day * 31)
    later = follow(earlier)
    (kept, removed) = each((earlier, later), (later, earlier))
    expect has_campaign(kept) and has_campaign(removed)
    report = report_of(kept)

    move_clock(day * 20)
    _ = next_ticket(kept)
    move_clock(day * 20)
    _ = join()
    expect not has_campaign(removed) and report_of(kept) == report
    expect finish(next_ticket(kept), Client()) == "PASS"
  })
}
