// Campaigns that earlier builds saved.
import server/scenarios
import ../clients { Client }
import ../main { with_data }
import ./searches { expect_real_failure_is_found, expect_stray_is_unconfirmed }
import ./steps {
  cover, finish, first_faults, first_trial, follow, give_up, next_ticket, recheck, report_of,
  restart,
}

with scenarios

// A data folder that was written before pairs had forms, by the build that saved/0001 describes.
const data_before_forms = embed "data_before_forms/"

// The key of a covered campaign of the example client with its bug compares-only-size.
const covered_before_forms = "8e825481c886cb52a39b0eb10d5350b6"

// The key of a campaign whose client has just given up on its first trial.
const shrinking_before_forms = "e48eda3e3043372da7b64d048a63e4d3"

// A data folder that was written before a form had to be passed alone, by the build that saved/0005
// describes.
const data_before_lone_passes = embed "data_before_lone_passes/"

// The key of a campaign that was covered by twelve trials of six faults each.
const covered_before_lone_passes = "2f27dd968f15f5c87c51d71f4ac5f39b"

// The key of a campaign whose client has given up on the entry 556414243, and then on 556.
const shrinking_before_lone_passes = "d561f4559f2ddf59729f1ee6a00e9d2d"

test "a campaign saved before forms keeps its reproductions, and retests cuts and replacements" {
  set_time_limit(120s)
  with_data(data_before_forms, () => {
    wrong = "wrong_checksum the checksum isn't that of the file's latest version"
    skipped = "skipped_piece asked to resume version 2 at piece 116, but piece 110"
    reproductions: List<Text> = [
      "REPRODUCTION 72143 replace@resume 721111231344351 {wrong}",
      "REPRODUCTION 37723 replace@first 377131422233342 {wrong}",
      "REPRODUCTION 79753 replace@last 797121424313353 {skipped} hadn't been sent intact",
      "END",
    ]
    report = report_of(covered_before_forms).without("passed")
    expect report[11..] == reproductions
    expect report[..11] == [
      "STATUS exploring",
      "PAIR cut@opening untested",
      "PAIR replace@opening untested",
      "PAIR cut@first untested",
      "PAIR replace@first failed",
      "PAIR cut@middle untested",
      "PAIR replace@middle untested",
      "PAIR cut@resume untested",
      "PAIR replace@resume failed",
      "PAIR cut@last untested",
      "PAIR replace@last failed",
    ]

    expect cover(covered_before_forms, Client()).all(verdict => verdict == "PASS")
    restart()
    later = report_of(covered_before_forms).without("passed")
    expect later[0] == "STATUS covered" and later[4..] == reproductions
  })
}

test "a campaign that was saved before forms can be followed" {
  with_data(data_before_forms, () => {
    expect report_of(follow(covered_before_forms)).without("PAIR") == [
      "STATUS rechecking",
      "RECHECK 72143 replace@resume untested",
      "RECHECK 37723 replace@first untested",
      "RECHECK 79753 replace@last untested",
      "END",
    ]
  })
}

test "a search that was saved before forms ends with a rerun" {
  set_time_limit(120s)
  with_data(data_before_forms, () => expect_stray_is_unconfirmed(shrinking_before_forms))
}

test "a search that was saved before forms can be followed" {
  with_data(data_before_forms, () => {
    expect report_of(follow(shrinking_before_forms)).without("PAIR")
      == ["STATUS rechecking", "RECHECK {first_trial} {first_faults} untested", "END"]
  })
}

test "a search that was saved before forms doesn't settle a number that's added" {
  with_data(data_before_forms, () => {
    entry = recheck(shrinking_before_forms, 641)
    give_up(shrinking_before_forms, times: 2)
    expect report_of(shrinking_before_forms).status() == "blocked"
    expect report_of(shrinking_before_forms).without("PAIR")[2..] == [entry, "END"]
    expect finish(next_ticket(shrinking_before_forms), Client()) == "PASS"
    expect report_of(shrinking_before_forms).without("PAIR")[2..]
      == ["RECHECK 641 none passed", "END"]
  })
}

test "pairs that were saved as passed among other faults stay passed, until they're followed" {
  with_data(data_before_lone_passes, () => {
    expect report_of(covered_before_lone_passes).without("passed") == ["STATUS covered", "END"]
    expect report_of(follow(covered_before_lone_passes)).without("untested")
      == ["STATUS exploring", "END"]
  })
}

test "a stray failure doesn't hide the real one in a search that was saved before lone passes" {
  with_data(
    data_before_lone_passes,
    () => expect_real_failure_is_found(shrinking_before_lone_passes),
  )
}
