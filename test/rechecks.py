#!/usr/bin/env python3
"""Finds bugs, mends them and rechecks them against the built server, over real sockets."""
import sys

sys.dont_write_bytecode = True
from harness import ADDRESS, client, column, key_in, report, run_example, running_server


def take_turn(key, bug=None):
    """Runs the next trial and returns its number. The client gives up at once on a trial that has
    all the faults in `bug`, which are pairs of digits."""
    [[_, number, ticket]] = client.ask(ADDRESS, f"NEXT {key}")
    if bug and bug <= {number[at:at + 2] for at in range(3, len(number), 2)}:
        client.ask(ADDRESS, f"GIVEUP {ticket}")
    else:
        assert client.Download(ADDRESS, ticket).run() == ["PASS"], number
    return number


def find_cut_bug():
    lines = run_example("--bug", "keeps-cut-piece", exit_code=1)
    assert "STATUS covered" in lines
    assert column(lines, "REPRODUCTION", 1) == ["64121", "33751", "10231"], lines
    return key_in(lines)


def check_mended(old_key):
    old_report = report(old_key)
    key = client.follow(ADDRESS, old_key)
    lines = report(key)
    assert key != old_key and lines[0] == "STATUS rechecking"
    assert column(lines[1:21], "PAIR", 2) == ["untested"] * 20, lines
    assert lines[21:] == [
        "RECHECK 64121 cut@first untested",
        "RECHECK 33751 cut@last untested",
        "RECHECK 10231 cut@middle untested",
        "END",
    ], lines

    assert [take_turn(key) for _ in range(3)] == ["64121", "33751", "10231"]
    lines = report(key)
    assert lines[0] == "STATUS exploring" and column(lines, "RECHECK", 3) == ["passed"] * 3, lines
    assert client.run_campaign(ADDRESS, key, show=lambda *_: None)[0] == ["STATUS", "covered"]

    lines = run_example("--follow", old_key)
    assert lines[1:4] == ["64121 PASS", "33751 PASS", "10231 PASS"], lines
    assert lines[-25:] == report(key_in(lines)) == report(key), lines
    assert report(old_key) == old_report


def check_partly_mended(old_key):
    key = client.follow(ADDRESS, old_key)
    numbers, reports = zip(*[(take_turn(key, {"51"}), report(key)) for _ in range(5)])
    assert numbers == ("64121", "33751", "337", "33751", "10231"), numbers
    statuses = [lines[0].split()[1] for lines in reports]
    assert statuses == ["rechecking", "shrinking", "shrinking", "rechecking", "exploring"], statuses
    assert "RECHECK 33751 cut@last untested" in reports[1], reports[1]
    assert "PAIR cut@last failed" in reports[4], reports[4]
    assert reports[4][21:] == [
        "REPRODUCTION 33751 cut@last 33751 gave_up the client gave up",
        "RECHECK 64121 cut@first passed",
        "RECHECK 33751 cut@last failed",
        "RECHECK 10231 cut@middle passed",
        "END",
    ], reports[4]

    lines = report(client.follow(ADDRESS, key))
    assert column(lines, "RECHECK", 1) == ["33751", "64121", "10231"], lines
    assert column(lines, "RECHECK", 3) == ["untested"] * 3, lines


def check_unmended():
    """A bug that a campaign from JOIN would miss before it's covered."""
    old_key, bug = client.join(ADDRESS), {"41", "42", "43"}
    for _ in range(300):
        take_turn(old_key, bug)
        if found := column(report(old_key), "REPRODUCTION", 1):
            break
    [number] = found
    assert number[3:] == "414243", number

    key = client.follow(ADDRESS, old_key)
    assert take_turn(key, bug) == number
    while (lines := report(key))[0] != "STATUS covered":
        take_turn(key, bug)
    assert column(lines, "REPRODUCTION", 1) == [number], lines
    assert f"RECHECK {number} cut@resume,damage@resume,replace@resume failed" in lines, lines


def add(key, number):
    return " ".join(client.recheck(ADDRESS, key, number))


def check_added_failure():
    """The same bug is found at once from its number."""
    key, entry = client.join(ADDRESS), "RECHECK 556414243 cut@resume,damage@resume,replace@resume"
    assert add(key, 556414243) == f"{entry} untested"
    lines = report(key)
    assert lines[0] == "STATUS rechecking" and lines[21:] == [f"{entry} untested", "END"], lines
    assert column(lines, "PAIR", 2) == ["untested"] * 20, lines

    numbers = [int(take_turn(key, {"41", "42", "43"})) for _ in range(7)]
    assert numbers == [556414243, 556, 55641, 5564243, 5564143, 5564142, 556414243], numbers
    lines = report(key)
    assert lines[0] == "STATUS exploring" and lines[22:] == [f"{entry} failed", "END"], lines
    assert column(lines, "REPRODUCTION", 1) == ["556414243"], lines


def check_example_adds(old_key):
    lines = run_example("--recheck", "72143", "556414243")
    assert lines[1:3] == ["72143 PASS", "556414243 PASS"] and "STATUS covered" in lines, lines
    assert lines[-3:] == [
        "RECHECK 72143 replace@resume passed",
        "RECHECK 556414243 cut@resume,damage@resume,replace@resume passed",
        "END",
    ], lines
    assert lines[-24:] == report(key_in(lines)), lines

    lines = run_example("--follow", old_key, "--recheck", "417", "33751", "--recheck", "819")
    assert lines[1:6] == [f"{number} PASS" for number in [64121, 33751, 10231, 417, 819]], lines
    assert lines[-27:] == report(key_in(lines)), lines


def check_added_numbers_last(old_key):
    """The list is the same after the server is killed, and in the campaign that follows."""
    numbers = ["64121", "33751", "10231", "72143"]
    with running_server(kill=True):
        old_report = report(old_key)
        key = client.follow(ADDRESS, old_key)
        assert add(key, 33751) == "RECHECK 33751 cut@last untested"
        assert add(key, 72143) == "RECHECK 72143 replace@resume untested"
        assert column(report(key), "RECHECK", 1) == numbers

    with running_server():
        assert column(report(key), "RECHECK", 1) == numbers
        assert column(report(client.follow(ADDRESS, key)), "RECHECK", 1) == numbers
        assert report(old_key) == old_report


with running_server():
    first_key = find_cut_bug()
    check_mended(first_key)
    check_partly_mended(first_key)
    check_unmended()
    check_added_failure()
    check_example_adds(first_key)
check_added_numbers_last(first_key)
