#!/usr/bin/env python3
"""Runs the example client against the built server, over real sockets."""
import contextlib
import io
import itertools
import socket
import sys
import time
from concurrent.futures import ThreadPoolExecutor
from unittest import mock

sys.dont_write_bytecode = True
from harness import (
    ADDRESS, HOST_AND_PORT, client, column, key_in, report, run_example, running_server,
)

LARGEST_FILE = 609  # 8,323,072 bytes


def replay(key, number, bug=None):
    return client.run_trial(ADDRESS, f"REPLAY {key} {number}", bug)[1]


def reproductions(bug):
    """Runs a campaign, checks what it reports by replaying it, and returns the faults of each."""
    key = client.join(ADDRESS)
    lines = client.run_campaign(ADDRESS, key, bug, min_runs=20, show=lambda *_: None)
    assert lines[0] == ["STATUS", "covered"], lines
    found = [line[1:] for line in lines if line[0] == "REPRODUCTION"]
    for number, _, _, *reason in found:
        assert replay(key, number, bug) == ["FAIL", *reason], (bug, number)
        assert replay(key, number) == ["PASS"], number
        for at in range(3, len(number), 2):
            assert replay(key, number[:at] + number[at + 2:], bug) == ["PASS"], (bug, number, at)
    return [faults.split(",") for _, faults, *_ in found]


def check_campaigns():
    bugs = [None, *client.BUGS]
    with ThreadPoolExecutor(len(bugs)) as pool:
        found = dict(zip(bugs, pool.map(reproductions, bugs)))

    assert found[None] == []
    for bug, size, kinds in [
        ("trusts-checks", 1, {"damage"}),
        ("appends-repeats", 1, {"repeat"}),
        ("keeps-cut-piece", 1, {"cut"}),
        ("compares-only-size", 1, {"replace"}),
        ("retries-twice", 3, {"cut", "replace"}),
    ]:
        assert found[bug], f"{bug} wasn't found"
        for faults in found[bug]:
            assert len(faults) == size, (bug, faults)
            assert {fault.split("@")[0] for fault in faults} <= kinds, (bug, faults)


def check_exit_codes():
    [line] = run_example("--bug", "compares-only-size", "--replay", "72143", exit_code=1)
    assert line.startswith("72143 FAIL "), line
    assert run_example("--replay", "72143") == ["72143 PASS"]

    with ThreadPoolExecutor(6) as pool:
        list(pool.map(check_campaign_exit_code, [None, *client.BUGS]))


def check_campaign_exit_code(bug):
    lines = run_example("--bug", bug, exit_code=1) if bug else run_example()
    found = column(lines, "REPRODUCTION", 1)
    assert "STATUS covered" in lines and bool(found) == bool(bug), (bug, lines)
    if bug:
        for mode in [["--replay", found[0]], ["--follow", key_in(lines)]]:
            run_example("--bug", bug, *mode, exit_code=1)
            run_example(*mode, exit_code=0)


def check_stray_exit_code():
    """A failure that didn't repeat is no reason to stop a build."""
    real_run, output = client.Download.run, io.StringIO()

    def run(download):
        if download.ticket.endswith(".1"):
            client.ask(ADDRESS, f"GIVEUP {download.ticket}")
        return real_run(download)

    with mock.patch("client.Download.run", run), contextlib.redirect_stdout(output):
        with mock.patch("sys.argv", ["client.py", HOST_AND_PORT]):
            client.main()  # This returns only if it's to exit with 0.
    assert "UNCONFIRMED" in output.getvalue(), output.getvalue()


def check_largest_file():
    """Forty clients at once, each with six faults that make it fetch the file several times."""
    def download(_):
        return replay(client.join(ADDRESS), f"{LARGEST_FILE}334351525354")

    with ThreadPoolExecutor(40) as pool:
        assert list(pool.map(download, range(40))) == [["PASS"]] * 40


def check_many_runs():
    """No number of runs fills a campaign."""
    key = client.join(ADDRESS)
    for _ in range(50):
        with client.send(ADDRESS, "\n".join([f"REPLAY {key} 417"] * 100)) as stream:
            assert all(client.read_words(stream)[:2] == ["TRIAL", "417"] for _ in range(100))
    [[word, _, ticket]] = client.ask(ADDRESS, f"NEXT {key}")
    assert (word, ticket) == ("TRIAL", f"{key}.5001")


class Outage:
    """Stands between the client and the server. After some requests, it fails for some time."""

    def __init__(self, symptom, after_requests, seconds):
        self.symptom, self.requests_left, self.seconds_left = symptom, after_requests, seconds
        self.real_send = client.send

    def sleep(self, seconds):
        self.seconds_left -= seconds

    def send(self, address, request):
        self.requests_left -= 1
        if self.requests_left >= 0 or self.seconds_left <= 0:
            return self.real_send(address, request)
        self.sleep(0.001)
        if isinstance(self.symptom, bytes):
            return io.BytesIO(self.symptom)
        raise self.symptom


def check_outages():
    """Whenever and however the server goes away, and for however long, the client isn't failed."""
    key = client.join(ADDRESS)
    symptoms = [ConnectionRefusedError, ConnectionResetError, TimeoutError, b"ERR busy\n", b""]
    for case in itertools.product(symptoms, range(8), [0.5, 5, 30, 3600]):
        [[_, _, ticket]] = client.ask(ADDRESS, f"REPLAY {key} 819112131415153")
        outage = Outage(*case)
        with mock.patch("client.send", outage.send), mock.patch("time.sleep", outage.sleep):
            try:
                assert client.Download(ADDRESS, ticket).run() == ["PASS"], case
            except RuntimeError:
                assert case[2] > 30, case  # It may stop waiting, but has to leave the run open.
        assert client.Download(ADDRESS, ticket).run() == ["PASS"], case


def check_restart():
    """The server is down for a moment in the middle of a trial."""
    with running_server():
        [[_, _, ticket]] = client.ask(ADDRESS, f"NEXT {client.join(ADDRESS)}")

    with ThreadPoolExecutor(1) as pool:
        verdict = pool.submit(client.Download(ADDRESS, ticket).run)
        time.sleep(0.5)
        with running_server():
            assert verdict.result() == ["PASS"], verdict.result()


def join_from(host):
    with socket.create_connection(ADDRESS, timeout=30, source_address=(host, 0)) as connection:
        connection.sendall(b"JOIN\n")
        return connection.makefile("rb").readline()


def use_up_joins():
    """Starts the 200 campaigns that an address may, and returns the first one's key."""
    replies = [join_from("127.0.0.1") for _ in range(200)]
    assert all(reply.startswith(b"KEY ") for reply in replies)
    assert join_from("127.0.0.1") == b"ERR too_many\n"
    return replies[0].split()[1].decode()


def check_join_limit():
    """One address that uses up its JOINs doesn't use up another's, and a restart renews them."""
    with running_server("--data", "new_data"):
        key = use_up_joins()
        assert join_from("127.0.0.2").startswith(b"KEY ")

    with running_server("--data", "new_data"):
        assert report(key)[0] == "STATUS exploring"
        use_up_joins()


with running_server():
    check_campaigns()
    check_exit_codes()
    check_stray_exit_code()
    check_largest_file()
    check_many_runs()
    check_outages()
check_restart()
check_join_limit()
