#!/usr/bin/env python3
"""Fills a campaign with the largest reproductions. Run `stet build` first."""
import pathlib
import subprocess
import sys
import tempfile

ROOT = pathlib.Path(__file__).resolve().parent.parent
sys.dont_write_bytecode = True
sys.path.insert(0, str(ROOT / "example"))
import client


def check_full_campaign(address):
    """The client gives up on any six faults, and passes with fewer."""
    key = client.join(address)
    try:
        for _ in range(5000):
            [[_, number, ticket]] = client.ask(address, f"NEXT {key}")
            if len(number) == 3 + 2 * client.MAX_FAULTS:
                client.ask(address, f"GIVEUP {ticket}")
            else:
                assert client.Download(address, ticket).run() == ["PASS"], number
    except RuntimeError as error:
        assert str(error) == "ERR full", error
    else:
        raise AssertionError("the campaign never filled up")

    report = client.ask(address, f"REPORT {key}")
    assert len({line[2] for line in report if line[0] == "REPRODUCTION"}) == 200


with tempfile.TemporaryDirectory() as data:
    command = [ROOT / "tmp/main", "--listen", "127.0.0.1:0", "--data", data]
    with subprocess.Popen(command, stdout=subprocess.PIPE) as server:
        try:
            check_full_campaign(("127.0.0.1", int(server.stdout.readline().rsplit(b":", 1)[1])))
        finally:
            server.terminate()
assert server.returncode == 0
