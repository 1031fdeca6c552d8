#!/usr/bin/env python3
"""A download client and a harness for it, written from PROTOCOL.md.

It runs a campaign and prints its key and its report. Give it a --bug to see one being found,
and then --follow that key to recheck it. --recheck adds trial numbers from elsewhere.
It exits with 1 if the trial from --replay fails, or the final report has a reproduction.
"""
import argparse
import hashlib
import socket
import sys
import time
import zlib

BUGS = ["trusts-checks", "appends-repeats", "keeps-cut-piece", "compares-only-size", "retries-twice"]
MAX_FAULTS = 6  # in one trial
PATIENCE = 60  # how many times to try a server that's away, a second apart


class Cut(Exception):
    """The connection ended early."""


def read_words(stream):
    line = stream.readline()
    if not line.endswith(b"\n") or line == b"ERR busy\n":
        raise Cut
    if line.startswith(b"ERR"):
        raise RuntimeError(line.decode().strip())
    return line.decode().split()


def send(address, request):
    """Sends a request on a new connection, and returns the stream of its reply."""
    with socket.create_connection(address, timeout=30) as connection:
        connection.sendall(request.encode() + b"\n")
        return connection.makefile("rb")


def ask(address, request):
    """Returns the lines of a reply that's text. Every request is safe to send again."""
    for _ in range(PATIENCE):
        try:
            with send(address, request) as stream:
                lines = [read_words(stream)]
                while lines[0][0] == "STATUS" and lines[-1] != ["END"]:
                    lines.append(read_words(stream))
                return lines
        except (Cut, OSError):
            time.sleep(1)
    raise RuntimeError("the server isn't answering")


class Download:
    def __init__(self, address, ticket, bug=None):
        self.address, self.ticket, self.bug = address, ticket, bug
        self.version = self.size = self.total = None
        self.pieces = []

    def run(self):
        """Downloads the file, and returns the words of the verdict."""
        cuts = 0
        while self.version is None or len(self.pieces) < self.total:
            held = f" {self.version} {len(self.pieces)}" if self.version else ""
            try:
                with send(self.address, f"GET {self.ticket}{held}") as stream:
                    verdict = self.read_reply(stream)
                if verdict:
                    return verdict
            except (Cut, OSError):
                cuts += 1
                if self.bug == "retries-twice" and cuts > 2:
                    return ask(self.address, f"GIVEUP {self.ticket}")[0]

                # Past the trial's own faults, it's an outage. GIVEUP would blame the client for it.
                if cuts > MAX_FAULTS + PATIENCE:
                    raise RuntimeError("the server isn't answering")
                if cuts > MAX_FAULTS:
                    time.sleep(1)

        checksum = hashlib.sha256(b"".join(self.pieces)).hexdigest()
        return ask(self.address, f"DONE {self.ticket} {checksum}")[0]

    def read_reply(self, stream):
        """Takes in a reply to GET. Returns the verdict, if that's what it is."""
        while True:
            word, *fields = read_words(stream)
            if word == "FILE":
                if not self.checks_out(" ".join(fields[:3]).encode(), fields[3]):
                    return None
                self.begin(*map(int, fields[:3]))
            elif word == "PIECE":
                self.read_piece(stream, int(fields[0]), int(fields[1]), fields[2])
            else:
                return None if word == "END" else [word, *fields]

    def begin(self, version, size, total):
        is_new = size != self.size if self.bug == "compares-only-size" else version != self.version
        if is_new:
            self.pieces = []
        self.version, self.size, self.total = version, size, total

    def read_piece(self, stream, index, length, check):
        piece = stream.read(length)
        if len(piece) < length:
            if self.bug == "keeps-cut-piece" and piece:
                self.pieces.append(piece)
            raise Cut
        is_wanted = index == len(self.pieces) or self.bug == "appends-repeats"
        if is_wanted and self.checks_out(piece, check):
            self.pieces.append(piece)

    def checks_out(self, covered, check):
        return self.bug == "trusts-checks" or zlib.crc32(covered) == int(check, 16)


def run_trial(address, request, bug=None):
    """Gets a trial by NEXT or REPLAY, and returns its number and the words of the verdict."""
    [[_, number, ticket]] = ask(address, request)
    return number, Download(address, ticket, bug).run()


def join(address):
    return ask(address, "JOIN")[0][1]


def follow(address, key):
    return ask(address, f"FOLLOW {key}")[0][1]


def recheck(address, key, number):
    """Adds a trial to the campaign's list, and returns the words of its entry."""
    return ask(address, f"RECHECK {key} {number}")[0]


def run_campaign(address, key, bug=None, min_runs=0, show=print):
    """Runs trials until there's nothing left to recheck, cover or shrink, and returns the report."""
    runs = 0
    while True:
        number, verdict = run_trial(address, f"NEXT {key}", bug)
        show(number, *verdict)
        runs += 1
        report = ask(address, f"REPORT {key}")
        if report[0][1] == "blocked" or (report[0][1] == "covered" and runs >= min_runs):
            return report


def main():
    parser = argparse.ArgumentParser(description=__doc__)
    parser.add_argument("server", metavar="HOST:PORT")
    parser.add_argument("--bug", choices=BUGS)
    mode = parser.add_mutually_exclusive_group()
    mode.add_argument("--follow", metavar="KEY", help="first recheck the failures of that campaign")
    mode.add_argument("--replay", metavar="NUMBER", help="run just this trial")
    parser.add_argument("--recheck", metavar="NUMBER", type=int, nargs="+", action="extend",
                        default=[], help="add these trials to the list before the first trial")
    parser.add_argument("--runs", type=int, default=0, help="run at least this many trials")
    args = parser.parse_args()
    if args.replay and args.recheck:
        parser.error("argument --recheck: not allowed with argument --replay")
    host, port = args.server.rsplit(":", 1)
    address = (host, int(port))

    key = join(address) if args.follow is None else follow(address, args.follow)
    if args.replay:
        number, verdict = run_trial(address, f"REPLAY {key} {args.replay}", args.bug)
        print(number, *verdict)
        has_failed = verdict[0] == "FAIL"
    else:
        print("KEY", key, flush=True)
        for number in args.recheck:
            recheck(address, key, number)
        report = run_campaign(address, key, args.bug, args.runs)
        for line in report:
            print(*line)
        has_failed = any(line[0] == "REPRODUCTION" for line in report)
    if has_failed:
        sys.exit(1)


if __name__ == "__main__":
    main()
