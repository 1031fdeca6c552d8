// FOLLOW, and the list that it hands on.
import tasks
import server/scenarios { close, count_writes_containing }
import ../clients { Client }
import ../main { with_server }
import ./steps {
  ask, finish, first_faults, first_trial, follow, give_up, join, next_ticket, next_trial, recheck,
  replay, report_of, restart,
}

with scenarios

test "following a campaign that has had no trial is like joining" {
  with_server(() => {
    earlier = join()
    key = follow(earlier)
    expect key.size == 32 and key != earlier and count_writes_containing(key) == 0
    expect report_of(key) == report_of(earlier)
      and report_of(key).without("PAIR") == ["STATUS exploring", "END"]
    expect ask("joiner", "NEXT {key}") == "TRIAL {first_trial} {key}.1"
  })
}

test "a blocked campaign's reproduction may pass, be unconfirmed or fail in those that follow" {
  with_server(() => {
    blocked = join()
    give_up(blocked, times: 3)
    report = report_of(blocked)
    expect report.status() == "blocked"

    (mended, erratic, broken) = (follow(blocked), follow(blocked), follow(blocked))
    expect finish(next_ticket(mended), Client()) == "PASS"
    give_up(erratic)
    expect finish(next_ticket(erratic), Client()) == "PASS"
    give_up(broken, times: 2)

    finding = "641 none 641 gave_up the client gave up"
    expect report_of(mended).without("PAIR")
      == ["STATUS exploring", "RECHECK 641 none passed", "END"]
    expect report_of(erratic).without("PAIR")
      == ["STATUS exploring", "UNCONFIRMED {finding}", "RECHECK 641 none unconfirmed", "END"]
    expect report_of(broken).without("PAIR")
      == ["STATUS blocked", "REPRODUCTION {finding}", "RECHECK 641 none failed", "END"]
    expect report_of(blocked) == report
    for key in [mended, erratic, broken] {
      expect report_of(follow(key)).without("PAIR")
        == ["STATUS rechecking", "RECHECK 641 none untested", "END"]
    }
  })
}

test "a search that's under way is followed, and then the two campaigns go their own ways" {
  with_server(() => {
    earlier = join()
    give_up(earlier)
    expect ask("joiner", "NEXT {earlier}") == "TRIAL 641 {earlier}.2"
    key = follow(earlier)
    report = report_of(key)
    expect report_of(key).without("PAIR")
      == ["STATUS rechecking", "RECHECK {first_trial} {first_faults} untested", "END"]

    expect ask("client", "GIVEUP {key}.2") == "ERR expired_ticket"
    expect ask("client", "GIVEUP {earlier}.2") == "FAIL gave_up the client gave up"
    give_up(earlier)
    expect report_of(earlier).status() == "blocked" and report_of(key) == report

    expect ask("joiner", "NEXT {key}") == "TRIAL {first_trial} {key}.1"
    expect finish(replay(key, first_trial), Client()) == "PASS"
    expect report_of(key) == report
    restart()
    expect report_of(key) == report
    expect ask("joiner", "NEXT {key}") == "TRIAL {first_trial} {key}.3"
  })
}

test "a search hands on a stray until it's passed, and then the trial that started the search" {
  with_server(() => {
    key = join()
    entry = recheck(key, 556414243)
    give_up(key, times: 2)
    expect report_of(follow(key)).without("PAIR")
      == ["STATUS rechecking", "RECHECK 556 none untested", entry, "END"]

    (number, ticket) = next_trial(key)
    expect number == 556 and finish(ticket, Client()) == "PASS"
    expect report_of(follow(key)).without("PAIR") == ["STATUS rechecking", entry, "END"]
  })
}

test "FOLLOWs that race with a verdict each get a key, and a list from before it or after" {
  with_server(() => {
    key = join()
    give_up(key)
    requests = ["FOLLOW {key}", "GIVEUP {next_ticket(key)}", "FOLLOW {key}"]
    replies = simulate(only: [], () => tasks.map_index(3, i => ask("client-{i}", requests[i])))
    expect replies[0] != replies[2] and replies[1] == "FAIL gave_up the client gave up"
    for reply in [replies[0], replies[2]] {
      lines = report_of(reply.trim_prefix("KEY ")).without("PAIR")
      ["STATUS rechecking", line, "END"] = lines else panic("{reply}")
      expect line == "RECHECK {first_trial} {first_faults} untested"
        or line == "RECHECK 641 none untested"
    }

    give_up(key)
    expect report_of(key).status() == "blocked"
  })
}

test "whatever fails, a key from FOLLOW has its whole list, and the old campaign is as it was" {
  with_server(() => {
    earlier = join()
    give_up(earlier, times: 3)
    report = report_of(earlier)
    reply = simulate(() => ask("client", "FOLLOW {earlier}"))
    close("reader")
    expect report_of(earlier) == report
    if reply.strip_prefix("KEY ") is some(key) {
      expect report_of(key).without("PAIR")
        == ["STATUS rechecking", "RECHECK 641 none untested", "END"]
    }
  })
}
