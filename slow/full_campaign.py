#!/usr/bin/env python3
"""Fills a campaign with the largest reproductions, follows it, and adds a full list to it.

Run `stet build` first.
"""
import itertools
import pathlib
import sys
import tempfile

sys.dont_write_bytecode = True
sys.path.insert(0, str(pathlib.Path(__file__).resolve().parent.parent / "test"))
from harness import ADDRESS, client, column, report, running_server


def reply_to(request):
    with client.send(ADDRESS, request) as stream:
        return stream.readline()


def give_up(key):
    [[_, number, ticket]] = client.ask(ADDRESS, f"NEXT {key}")
    client.ask(ADDRESS, f"GIVEUP {ticket}")
    return number


def fill(key, reproductions=200):
    """The client gives up on any six faults, and passes with fewer."""
    try:
        for _ in range(5000):
            [[_, number, ticket]] = client.ask(ADDRESS, f"NEXT {key}")
            if len(number) == 3 + 2 * client.MAX_FAULTS:
                client.ask(ADDRESS, f"GIVEUP {ticket}")
            else:
                assert client.Download(ADDRESS, ticket).run() == ["PASS"], number
    except RuntimeError as error:
        assert str(error) == "ERR full", error
    else:
        raise AssertionError("the campaign never filled up")

    assert len(set(column(report(key), "REPRODUCTION", 2))) == reproductions


def follow(old_key, numbers):
    key = client.follow(ADDRESS, old_key)
    assert column(report(key), "RECHECK", 1) == numbers
    return key


def check_dropping(old_key, numbers):
    key = follow(old_key, numbers)
    for number in numbers[:2]:
        assert client.run_trial(ADDRESS, f"NEXT {key}") == (number, ["PASS"])
    file = numbers[2][:3]
    assert [give_up(key) for _ in range(3)] == [numbers[2], file, file]
    assert column(report(key), "STATUS", 1) == ["blocked"]
    follow(key, [file, numbers[0], *numbers[2:]])


def check_overflow(old_key, numbers):
    """A list that can't be made to fit is refused, and uses none of the address's limit."""
    key = follow(old_key, numbers)
    for _ in range(3):
        give_up(key)
    assert {reply_to(f"FOLLOW {key}") for _ in range(201)} == {b"ERR full\n"}
    assert reply_to("JOIN").startswith(b"KEY ")


def check_failing_again(old_key, numbers):
    """All 200 entries become reproductions again."""
    key = follow(old_key, numbers)
    fill(key)
    assert column(report(key), "RECHECK", 3) == ["failed"] * 200
    assert column(report(key), "REPRODUCTION", 1) == numbers
    follow(key, numbers)


def check_adding(key, numbers):
    """This gives the largest campaign, with 400 reproductions and 200 entries."""
    codes = [f"{stage}{kind}" for stage in range(1, 6) for kind in range(1, 5)]
    sequences = map("".join, itertools.combinations(codes, client.MAX_FAULTS))
    known = {number[3:] for number in numbers}
    added = [f"819{faults}" for faults in sequences if faults not in known][:200]
    for number in added:
        assert client.recheck(ADDRESS, key, number)[1::2] == [number, "untested"]
    assert reply_to(f"RECHECK {key} 417") == b"ERR full\n"

    fill(key, reproductions=400)
    assert column(report(key), "RECHECK", 3) == ["failed"] * 200
    assert column(report(key), "REPRODUCTION", 1) == numbers + added
    assert client.recheck(ADDRESS, key, added[-1])[1::2] == [added[-1], "failed"]
    assert reply_to(f"FOLLOW {key}") == b"ERR full\n"


with tempfile.TemporaryDirectory() as data, running_server("--data", data):
    full_key = client.join(ADDRESS)
    fill(full_key)
    for check in [check_dropping, check_overflow, check_failing_again, check_adding]:
        check(full_key, column(report(full_key), "REPRODUCTION", 1))
