// Campaigns that run until every pair has been tested.
import server/scenarios
import ../clients { Client, Trouble }
import ../main { with_server }
import ./steps { cover, finish, has_campaign, join, next_ticket, next_trial, replay, report_of }

with scenarios

test "a careful client covers every pair in 38 trials, and no other campaign is touched" {
  set_time_limit(120s)
  with_server(() => {
    client = each(Client(), Client(starts_over_after: Trouble.all), Client(resumes: false))
    (key, other_key) = (join(), join())
    for _ in 0..38 {
      expect report_of(key).status() == "exploring"
      expect finish(next_ticket(key), client) == "PASS"
    }

    expect report_of(key).without("passed") == ["STATUS covered", "END"]
    expect report_of(other_key).without("untested") == ["STATUS exploring", "END"]
    expect not has_campaign("0".repeat(32))
  })
}

test "a careful client is given the trials that it has always been given" {
  set_time_limit(120s)
  with_server(() => {
    key = join()
    numbers = List.filled_by(39, at => {
      expect report_of(key).status() == if at < 38 { "exploring" } else { "covered" }
      (number, ticket) = next_trial(key)
      expect finish(ticket, Client()) == "PASS"
      number
    })

    expect [1, 10, 11, 38, 39].map(place => numbers[place - 1])
      == [641131421314254, 102111214313241, 95922, 20543, 175122224415254]
  })
}

test "a client that leaves part of a cut piece in its file is shown a cut that it fails" {
  set_time_limit(120s)
  with_server(() => {
    expect finish(replay(join(), 641_21), Client([:leaves_cut_bytes])).starts_with("FAIL")

    key = join()
    _ = cover(key, Client([:leaves_cut_bytes]))
    expect report_of(key).without("passed").any(line => line.starts_with("PAIR cut@"))
  })
}

test "a client that gives up inside the middle piece's line is told that it failed cut@middle" {
  set_time_limit(120s)
  with_server(() => {
    client = Client([:quits_in_middle_line])
    expect finish(replay(join(), 100_31), client) == "FAIL gave_up the client gave up"

    key = join()
    _ = cover(key, client)
    expect report_of(key).without("passed").has("PAIR cut@middle failed")
  })
}

test "a client that doubles piece 0 has failed repeat@first, though it starts over after a cut" {
  set_time_limit(120s)
  with_server(() => {
    client = Client([:doubles_first_piece], starts_over_after: [:closed])
    expect finish(replay(join(), 417_24), client).starts_with("FAIL wrong_checksum ")

    key = join()
    _ = cover(key, client)
    report = report_of(key).without("passed")
    expect report.filter(line => line.starts_with("PAIR ")) == ["PAIR repeat@first failed"]
    expect report.size == 4
    expect report[2].words().list() is ["REPRODUCTION", _, "repeat@first", _, "wrong_checksum", ..]
  })
}

test "a client that doubles any piece fails each such pair, though it starts over after damage" {
  set_time_limit(120s)
  with_server(() => {
    key = join()
    _ = cover(key, Client([:doubles_any_piece], starts_over_after: [:closed, :damaged]))
    expect report_of(key).without("passed").filter(line => line.starts_with("PAIR "))
      == ["PAIR repeat@first failed", "PAIR repeat@middle failed", "PAIR repeat@last failed"]
  })
}
