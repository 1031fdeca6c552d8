#!/usr/bin/env python3
"""Runs campaigns against the built server, for clients that tell each form from what they receive."""
import sys
from concurrent.futures import ThreadPoolExecutor

sys.dont_write_bytecode = True
from harness import ADDRESS, client, running_server

STAGES = ["opening", "first", "middle", "resume", "last"]
KINDS = ["cut", "damage", "replace", "repeat"]
FORMS = {
    *(("cut", stage, "in_line") for stage in STAGES),
    *(("cut", stage, "in_bytes") for stage in ["first", "middle", "last"]),
    *(("replace", stage, form) for stage in STAGES for form in ["same_size", "new_size"]),
    *((kind, stage, "only") for stage in STAGES for kind in ["damage", "repeat"]),
}


class Tap:
    """Passes a stream on, and keeps its lines and the size of a piece that was cut short."""

    def __init__(self, stream):
        self.stream, self.lines, self.cut_bytes = stream, [], 0

    def readline(self):
        self.lines.append(self.stream.readline())
        return self.lines[-1]

    def read(self, length):
        piece = self.stream.read(length)
        if len(piece) < length:
            self.cut_bytes = len(piece)
        return piece


class Witness(client.Download):
    """A correct client, except that it gives up as soon as it meets the form `weakness`."""

    def __init__(self, number, ticket, weakness):
        super().__init__(ADDRESS, ticket)
        digits = [int(digit) - 1 for digit in number[3:]]
        self.faults = [(KINDS[kind], STAGES[at]) for at, kind in zip(digits[::2], digits[1::2])]
        self.weakness, self.met, self.replacement = weakness, set(), None

    def begin(self, version, size, total):
        if self.version not in (None, version):
            self.met.add((*self.replacement, "same_size" if size == self.size else "new_size"))
        super().begin(version, size, total)

    def checks_out(self, covered, check):
        is_good = super().checks_out(covered, check)
        if not is_good:
            self.met.add((*self.faults.pop(0), "only"))
        return is_good

    def read_reply(self, stream):
        tap, verdict = Tap(stream), None
        try:
            verdict = super().read_reply(tap)
            if len(set(tap.lines)) < len(tap.lines):
                self.met.add((*self.faults.pop(0), "only"))
        except client.Cut:
            fault = self.faults.pop(0)
            if tap.cut_bytes:
                self.met.add((*fault, "in_bytes"))
            elif tap.lines[-1] and not tap.lines[-1].endswith(b"\n"):
                self.met.add((*fault, "in_line"))
            elif fault[0] == "replace":
                self.replacement = fault
        if self.weakness in self.met:
            return client.ask(ADDRESS, f"GIVEUP {self.ticket}")[0]
        return verdict


def cover(weakness, max_trials):
    """Returns the first report that says `covered`, and the forms that the client met."""
    key, met = client.join(ADDRESS), set()
    for _ in range(max_trials):
        [[_, number, ticket]] = client.ask(ADDRESS, f"NEXT {key}")
        witness = Witness(number, ticket, weakness)
        assert (witness.run() == ["PASS"]) == (weakness not in witness.met), (weakness, number)
        met |= witness.met
        report = client.ask(ADDRESS, f"REPORT {key}")
        if report[0] == ["STATUS", "covered"]:
            return report, met
    raise AssertionError(f"not covered in {max_trials} trials: {weakness}")


def check_correct_client():
    report, met = cover(None, 40)
    assert [line[2] for line in report[1:-1]] == ["passed"] * 20, report
    assert met == FORMS and len(met) == 28, met ^ FORMS


def check_weakness(weakness):
    report, _ = cover(weakness, 100)
    pair = "%s@%s" % weakness[:2]
    assert ["PAIR", pair, "failed"] in report, (weakness, report)
    assert pair in [line[2] for line in report if line[0] == "REPRODUCTION"], (weakness, report)


with running_server():
    check_correct_client()
    with ThreadPoolExecutor(6) as pool:
        list(pool.map(check_weakness, sorted(it for it in FORMS if it[2] != "only")))
