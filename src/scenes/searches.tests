// The search that follows a failure, whether that was real or a stray.
import server/scenarios
import ../clients { Client }
import ../main { with_server }
import ./steps {
  ask, finish, first_faults, first_trial, give_up, join, next_ticket, next_trial, recheck, replay,
  report_of, restart, ticket_in,
}

with scenarios

const resume_faults = "cut@resume,damage@resume,replace@resume"

// Plays out the search that follows one stray GIVEUP on a campaign's first trial, and then the
// rest.
pub fn expect_stray_is_unconfirmed(key: Str) {
  while not ask("joiner", "NEXT {key}").starts_with("TRIAL {first_trial} ") {
    expect report_of(key).status() == "shrinking"
    expect finish(next_ticket(key), Client()) == "PASS"
  }

  ticket = next_ticket(key)
  expect ticket != "{key}.1" and report_of(key).status() == "shrinking"
  restart()
  expect next_ticket(key) == ticket and report_of(key).status() == "shrinking"
  expect finish(ticket, Client()) == "PASS"

  while report_of(key).status() == "exploring" {
    expect finish(next_ticket(key), Client()) == "PASS"
  }

  restart()
  named = "{first_trial} {first_faults} {first_trial}"
  expect report_of(key).without("passed")
    == ["STATUS covered", "UNCONFIRMED {named} gave_up the client gave up", "END"]
}

// Runs trials until the search ends, for a client that gives up on 556414243 and on no other.
pub fn expect_real_failure_is_found(key: Str) {
  while report_of(key).status() == "shrinking" {
    line = ask("joiner", "NEXT {key}")
    if line.starts_with("TRIAL 556414243 ") {
      give_up(key)
    } else {
      expect finish(ticket_in(line), Client()) == "PASS"
    }

    restart()
  }

  expect report_of(key).without("PAIR") == [
    "STATUS exploring",
    "REPRODUCTION 556414243 {resume_faults} 556414243 gave_up the client gave up",
    "UNCONFIRMED 556 none 556414243 gave_up the client gave up",
    "RECHECK 556414243 {resume_faults} failed",
    "END",
  ]
}

test "a failure is reported once it has been shrunk, even across power failures" {
  with_server(() => {
    key = join()
    while finish(next_ticket(key), Client([:keeps_old_version])) == "PASS" {}
    while report_of(key).status() == "shrinking" {
      expect not report_of(key).has("REPRODUCTION")
      _ = finish(next_ticket(key), Client([:keeps_old_version]))
      restart()
    }

    reason = "wrong_checksum the checksum isn't that of the file's latest version"
    expect report_of(key).without("untested").filter(line => not line.ends_with("passed")) == [
      "STATUS exploring",
      "PAIR replace@resume failed",
      "REPRODUCTION 72143 replace@resume 721111231344351 {reason}",
      "END",
    ]
    expect finish(replay(key, 72143), Client([:keeps_old_version])) == "FAIL {reason}"
  })
}

test "a client that fails twice with no faults is blocked, for the second reason" {
  with_server(() => {
    key = join()
    for _ in 0..2 { _ = ask("client", "GIVEUP {next_ticket(key)}") }
    reason = "incomplete finished before piece 0 of version 1 had been sent intact"
    expect ask("client", "DONE {next_ticket(key)} {"0".repeat(64)}") == "FAIL {reason}"
    expect report_of(key).without("untested")
      == ["STATUS blocked", "REPRODUCTION 641 none 641131421314254 {reason}", "END"]
  })
}

test "one stray GIVEUP isn't a reproduction" {
  set_time_limit(120s)
  with_server(() => {
    key = join()
    _ = ask("client", "GIVEUP {next_ticket(key)}")
    expect_stray_is_unconfirmed(key)
  })
}

test "two stray GIVEUPs in a row don't block the campaign" {
  with_server(() => {
    key = join()
    for _ in 0..2 { _ = ask("client", "GIVEUP {next_ticket(key)}") }
    expect ask("joiner", "NEXT {key}") == "TRIAL 641 {key}.3"
    expect finish("{key}.3", Client()) == "PASS"
    expect ask("joiner", "NEXT {key}") == "TRIAL {first_trial} {key}.4"
    expect finish("{key}.4", Client()) == "PASS"
    expect report_of(key).without("untested") == [
      "STATUS exploring",
      "UNCONFIRMED 641 none 641131421314254 gave_up the client gave up",
      "END",
    ]
  })
}

test "a stray failure during a search doesn't hide the real one that started it" {
  with_server(() => {
    key = join()
    _ = recheck(key, 556414243)
    give_up(key, times: 2)
    expect_real_failure_is_found(key)
  })
}

test "after two strays, an entry is unconfirmed only once the client has passed it" {
  with_server(() => {
    key = join()
    _ = recheck(key, 556414243)
    give_up(key, times: 2)
    for number in [556, 556414243] {
      expect report_of(key).status() == "shrinking"
      line = ask("joiner", "NEXT {key}")
      expect line.starts_with("TRIAL {number} ") and finish(ticket_in(line), Client()) == "PASS"
    }

    expect report_of(key).without("PAIR") == [
      "STATUS exploring",
      "UNCONFIRMED 556 none 556414243 gave_up the client gave up",
      "RECHECK 556414243 {resume_faults} unconfirmed",
      "END",
    ]
  })
}

test "a search goes back to the real failure after each stray, and lists both strays" {
  with_server(() => {
    key = join()
    _ = recheck(key, 556414243)
    var given = List<Int>()
    while report_of(key).status() != "exploring" {
      (number, ticket) = next_trial(key)
      is_stray = number is 556 | 55641 and not given.has(number)
      if number == 556414243 or is_stray {
        give_up(key)
      } else {
        expect finish(ticket, Client()) == "PASS"
      }

      given.push(number)
    }

    expect given[..6] == [556414243, 556, 556, 556414243, 55641, 55641]
    expect given[6..] == [556414243, 5564243, 5564143, 5564142, 556414243]
    expect report_of(key).without("PAIR") == [
      "STATUS exploring",
      "REPRODUCTION 556414243 {resume_faults} 556414243 gave_up the client gave up",
      "UNCONFIRMED 556 none 556414243 gave_up the client gave up",
      "UNCONFIRMED 55641 cut@resume 556414243 gave_up the client gave up",
      "RECHECK 556414243 {resume_faults} failed",
      "END",
    ]
  })
}
