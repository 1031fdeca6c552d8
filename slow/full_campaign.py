#!/usr/bin/env python3
"""Fills a campaign with the largest reproductions, follows it, and adds a full list to it.

Run `stet build` first.
"""
import itertools
import pathlib
import subprocess
import sys
import tempfile

ROOT = pathlib.Path(__file__).resolve().parent.parent
sys.dont_write_bytecode = True
sys.path.insert(0, str(ROOT / "example"))
import client


def column(address, key, heading, position):
    return [line[position] for line in client.ask(address, f"REPORT {key}") if line[0] == heading]


def reply_to(address, request):
    with client.send(address, request) as stream:
        return stream.readline()


def give_up(address, key):
    [[_, number, ticket]] = client.ask(address, f"NEXT {key}")
    client.ask(address, f"GIVEUP {ticket}")
    return number


def fill(address, key, reproductions=200):
    """The client gives up on any six faults, and passes with fewer."""
    try:
        for _ in range(5000):
            [[_, number, ticket]] = client.ask(address, f"NEXT {key}")
            if len(number) == 3 + 2 * client.MAX_FAULTS:
                client.ask(address, f"GIVEUP {ticket}")
            else:
                assert client.Download(address, ticket).run() == ["PASS"], number
    except RuntimeError as error:
        assert str(error) == "ERR full", error
    else:
        raise AssertionError("the campaign never filled up")

    assert len(set(column(address, key, "REPRODUCTION", 2))) == reproductions


def follow(address, old_key, numbers):
    key = client.follow(address, old_key)
    assert column(address, key, "RECHECK", 1) == numbers
    return key


def check_dropping(address, old_key, numbers):
    key = follow(address, old_key, numbers)
    for number in numbers[:2]:
        assert client.run_trial(address, f"NEXT {key}") == (number, ["PASS"])
    file = numbers[2][:3]
    assert [give_up(address, key) for _ in range(3)] == [numbers[2], file, file]
    assert column(address, key, "STATUS", 1) == ["blocked"]
    follow(address, key, [file, numbers[0], *numbers[2:]])


def check_overflow(address, old_key, numbers):
    """A list that can't be made to fit is refused, and uses none of the address's limit."""
    key = follow(address, old_key, numbers)
    for _ in range(3):
        give_up(address, key)
    assert {reply_to(address, f"FOLLOW {key}") for _ in range(201)} == {b"ERR full\n"}
    assert reply_to(address, "JOIN").startswith(b"KEY ")


def check_failing_again(address, old_key, numbers):
    """All 200 entries become reproductions again."""
    key = follow(address, old_key, numbers)
    fill(address, key)
    assert column(address, key, "RECHECK", 3) == ["failed"] * 200
    assert column(address, key, "REPRODUCTION", 1) == numbers
    follow(address, key, numbers)


def check_adding(address, key, numbers):
    """This gives the largest campaign, with 400 reproductions and 200 entries."""
    codes = [f"{stage}{kind}" for stage in range(1, 6) for kind in range(1, 5)]
    sequences = map("".join, itertools.combinations(codes, client.MAX_FAULTS))
    known = {number[3:] for number in numbers}
    added = [f"819{faults}" for faults in sequences if faults not in known][:200]
    for number in added:
        assert client.recheck(address, key, number)[1::2] == [number, "untested"]
    assert reply_to(address, f"RECHECK {key} 417") == b"ERR full\n"

    fill(address, key, reproductions=400)
    assert column(address, key, "RECHECK", 3) == ["failed"] * 200
    assert column(address, key, "REPRODUCTION", 1) == numbers + added
    assert client.recheck(address, key, added[-1])[1::2] == [added[-1], "failed"]
    assert reply_to(address, f"FOLLOW {key}") == b"ERR full\n"


def check_full_campaign(address):
    key = client.join(address)
    fill(address, key)
    for check in [check_dropping, check_overflow, check_failing_again, check_adding]:
        check(address, key, column(address, key, "REPRODUCTION", 1))


with tempfile.TemporaryDirectory() as data:
    command = [ROOT / "tmp/main", "--listen", "127.0.0.1:0", "--data", data]
    with subprocess.Popen(command, stdout=subprocess.PIPE) as server:
        try:
            check_full_campaign(("127.0.0.1", int(server.stdout.readline().rsplit(b":", 1)[1])))
        finally:
            server.terminate()
assert server.returncode == 0
