#!/usr/bin/env python3
"""Checks the options and exit codes of the built server and of the example client."""
import pathlib
import subprocess
import sys

sys.dont_write_bytecode = True
from harness import ADDRESS, HOST_AND_PORT, PROGRAM, client, report, run_example, running_server


def exit_code_with(*flags):
    """Runs a server that isn't expected to start."""
    return subprocess.run([PROGRAM, *flags], capture_output=True, timeout=60).returncode


def check_second_server():
    key = client.join(ADDRESS)
    assert exit_code_with("--listen", "127.0.0.1:0", "--data", "data") == 3
    assert exit_code_with("--listen", HOST_AND_PORT, "--data", "other_data") == 1
    assert report(key)[0] == "STATUS exploring"


def check_damaged_data():
    for file in pathlib.Path("data").glob("state.*"):
        file.write_bytes(b"nonsense" * 100)
    assert exit_code_with("--listen", HOST_AND_PORT) == 4


def check_example_options():
    verdicts = [line.split()[1:] for line in run_example("--runs", "45") if line[0].isdigit()]
    assert verdicts == [["PASS"]] * 45, verdicts
    assert run_example("--replay", "417", "--recheck", "819", exit_code=2) == []


assert exit_code_with("--listen", "nonsense") == 2
with running_server():
    check_second_server()
    check_example_options()
check_damaged_data()
