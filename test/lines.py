#!/usr/bin/env python3
"""Sends long chains of parents to the built server, and times a build whose line is unbuilt.

usage: lines.py [LINKS [TESTS [FAILING]]]
"""
import hashlib
import sys
import time

from harness import exchange, server

defaults = [100_000, 100_000, 1_000]
LINKS, TESTS, FAILING = [int(word) for word in sys.argv[1:]] + defaults[len(sys.argv) - 1:]
CHUNK = 2_000


def revision(number):
    return hashlib.sha1(str(number).encode()).hexdigest()


def time_all(reply, lines):
    """Expects that reply to each line, and returns the seconds that they took."""
    began = time.monotonic()
    for start in range(0, len(lines), CHUNK):
        replies = exchange(lines[start:start + CHUNK])
        assert set(replies) == {reply}, set(replies)
    return time.monotonic() - began


def send_chain(suite, numbers):
    links = [f"PARENT {suite} {revision(n + 1)} {revision(n)}" for n in numbers]
    cycles = [f"PARENT {suite} {revision(0)} {revision(LINKS - n)}" for n in range(1_000)]
    seconds = time_all("OK", links) + time_all("ERR cycle", cycles)
    print(f"{LINKS} links, {suite}: {seconds:.1f} s", flush=True)
    assert seconds < 60 * LINKS / 100_000


def build_lines(build, name):
    outcomes = ["pass" if n % (TESTS // FAILING) else "fail" for n in range(TESTS)]
    return [
        f"OPEN {build} oldest-first {name} 600",
        *(f"LIST {build} t{n}" for n in range(TESTS)),
        f"SEAL {build} {TESTS}",
        *(f"ASSIGN {build} w t{n}" for n in range(TESTS)),
        *(f"RESULT {build} w 1 {outcomes[n]} t{n}" for n in range(TESTS)),
        f"DONE {build} w",
    ]


def compare_builds():
    """The builds take turns, so that a busy machine slows both alike."""
    orphan, child = build_lines("orphan", "no-parent"), build_lines("child", revision(LINKS))
    without_line = with_line = 0
    for start in range(0, len(orphan), CHUNK):
        without_line += time_all("OK", orphan[start:start + CHUNK])
        with_line += time_all("OK", child[start:start + CHUNK])
    print(f"a build with no parent: {without_line:.1f} s, and with a line: {with_line:.1f} s")
    assert with_line <= 2 * without_line


with server("data", 1_024):
    send_chain("oldest-first", range(LINKS))
    send_chain("newest-first", reversed(range(LINKS)))
    send_chain("pairs-first", [*range(0, LINKS, 2), *range(1, LINKS, 2)])

with server("data", 1_024):
    compare_builds()
    status = (
        f"OK failed listed={TESTS} passed={TESTS - FAILING} new={FAILING} longstanding=0 "
        "flaky=0 missing=0 skipped=0 lost=0"
    )
    assert exchange([
        "STATUS orphan",
        "STATUS child",
        f"SINCE oldest-first {revision(LINKS)} t0",
        f"PARENT newest-first {revision(0)} {revision(LINKS)}",
    ]) == [status, status, f"OK broken first={revision(LINKS)}", "ERR cycle"]
