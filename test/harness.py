"""What the scripts in test/ and slow/ share. This isn't a script itself.

`stet test --scripts` names the program and a port. Without it, run `stet build` first.
"""
import contextlib
import os
import pathlib
import signal
import socket
import subprocess
import sys

ROOT = pathlib.Path(__file__).resolve().parent.parent
sys.path.insert(0, str(ROOT / "example"))
import client


def free_port():
    with socket.create_server(("127.0.0.1", 0)) as listener:
        return listener.getsockname()[1]


PROGRAM = os.environ.get("PROGRAM", ROOT / "tmp/main")
ADDRESS = ("127.0.0.1", int(os.environ.get("PORT") or free_port()))
HOST_AND_PORT = "%s:%d" % ADDRESS


@contextlib.contextmanager
def running_server(*flags, kill=False):
    """Runs the server at ADDRESS, and then stops it in order, or with `kill` as a crash would."""
    command = [PROGRAM, "--listen", HOST_AND_PORT, *flags]
    with subprocess.Popen(command, stdout=subprocess.PIPE) as server:
        try:
            assert server.stdout.readline().startswith(b"listening")
            yield
        finally:
            server.send_signal(signal.SIGKILL if kill else signal.SIGTERM)
    assert server.returncode == (-signal.SIGKILL if kill else 0)


def run_example(*flags, exit_code=0):
    """Runs the example client's command, and returns the lines that it printed."""
    command = [sys.executable, client.__file__, HOST_AND_PORT, *flags]
    ended = subprocess.run(command, capture_output=True, text=True)
    assert ended.returncode == exit_code, (flags, ended.returncode, ended.stderr)

    # A crash exits with 1 too. Only a bad option, which exits with 2, has anything to say here.
    assert bool(ended.stderr) == (exit_code == 2), ended.stderr
    return ended.stdout.splitlines()


def key_in(lines):
    """The key that the example client shows before its first trial."""
    word, key = lines[0].split()
    assert word == "KEY", lines[0]
    return key


def report(key):
    return [" ".join(words) for words in client.ask(ADDRESS, f"REPORT {key}")]


def column(lines, heading, position):
    """The word at this position in each line that begins with the heading."""
    return [words[position] for words in map(str.split, lines) if words[0] == heading]
