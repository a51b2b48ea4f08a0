#!/usr/bin/env python3
"""Sends long chains of parents to the built server, and times a build whose lineage is unbuilt.

usage: ancestry.py [LINKS [TESTS [FAILING]]]
"""
import hashlib
import time

from harness import exchange, send_all, server, set_up_lines, sizes, status_line

LINKS, TESTS, FAILING = sizes(100_000, 100_000, 1_000)
LINES_PER_TURN = 2_000


def revision(number):
    return hashlib.sha1(str(number).encode()).hexdigest()


def time_all(reply, lines):
    """Expects that reply to each line, and returns the seconds that they took."""
    began = time.monotonic()
    send_all(lines, reply)
    return time.monotonic() - began


def send_chain(suite, numbers):
    links = [f"PARENT {suite} {revision(n + 1)} {revision(n)}" for n in numbers]
    cycles = [f"PARENT {suite} {revision(0)} {revision(LINKS - n)}" for n in range(1_000)]
    seconds = time_all("OK", links) + time_all("ERR cycle", cycles)
    print(f"{LINKS} links, {suite}: {seconds:.1f} s", flush=True)
    assert seconds < 60 * LINKS / 100_000


def build_lines(build, name):
    outcomes = ["pass" if n % (TESTS // FAILING) else "fail" for n in range(TESTS)]
    return [
        *set_up_lines(build, [f"t{n}" for n in range(TESTS)], "oldest-first", name),
        *(f"ASSIGN {build} w t{n}" for n in range(TESTS)),
        *(f"RESULT {build} w 1 {outcomes[n]} t{n}" for n in range(TESTS)),
        f"DONE {build} w",
    ]


def compare_builds():
    """The builds take turns, so that a busy machine slows both alike."""
    orphan, child = build_lines("orphan", "no-parent"), build_lines("child", revision(LINKS))
    without_lineage = with_lineage = 0
    for start in range(0, len(orphan), LINES_PER_TURN):
        without_lineage += time_all("OK", orphan[start:start + LINES_PER_TURN])
        with_lineage += time_all("OK", child[start:start + LINES_PER_TURN])
    print(f"a build with no parent: {without_lineage:.1f} s, with a lineage: {with_lineage:.1f} s")
    assert with_lineage <= 2 * without_lineage


with server("data", 1_024):
    send_chain("oldest-first", range(LINKS))
    send_chain("newest-first", reversed(range(LINKS)))
    send_chain("pairs-first", [*range(0, LINKS, 2), *range(1, LINKS, 2)])

with server("data", 1_024):
    compare_builds()
    status = status_line("failed", passed=TESTS - FAILING, new=FAILING)
    assert exchange([
        "STATUS orphan",
        "STATUS child",
        f"SINCE oldest-first {revision(LINKS)} t0",
        f"PARENT newest-first {revision(0)} {revision(LINKS)}",
    ]) == [status, status, f"OK broken first={revision(LINKS)}", "ERR cycle"]
