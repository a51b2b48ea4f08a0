#!/usr/bin/env python3
"""Has many readers wait for a large build, and checks that they all get its outcome soon.

usage: outcome.py [TESTS [READERS]]
"""
import sys
import time
from contextlib import ExitStack

from harness import connect, read_replies, send_all, server

defaults = [300_000, 200]
TESTS, READERS = [int(word) for word in sys.argv[1:]] + defaults[len(sys.argv) - 1:]


def for_each_test(line):
    for first in range(0, TESTS, 2_000):
        send_all([line(n, f"t{n:07}") for n in range(first, min(first + 2_000, TESTS))])


def status(word):
    return (f"OK {word} listed={TESTS} passed={TESTS} new=0 longstanding=0 flaky=0 missing=0 "
            "skipped=0 lost=0")


def expect_answers(label, answers, event):
    """`answers` has the lines that each request should get, within 10 seconds of the event."""
    with ExitStack() as stack:
        readers = [(stack.enter_context(connect([request])), answer)
                   for request, answer in answers.items() for _ in range(READERS)]
        time.sleep(1)
        began = time.monotonic()
        event()
        for reader, answer in readers:
            lines = read_replies(reader, len(answer))
            assert lines == answer, (label, lines[:3])
            assert time.monotonic() - began < 10, f"{label}: an answer was late"
        print(f"{label}: {time.monotonic() - began:.1f} s", flush=True)


with server("data", 4_096):
    send_all(["OPEN big s r 600"])
    for_each_test(lambda _, name: f"LIST big {name}")
    send_all([f"SEAL big {TESTS}"])
    for_each_test(lambda _, name: f"ASSIGN big w {name}")
    for_each_test(lambda _, name: f"RESULT big w 1 pass {name}")
    expect_answers(
        "the build passes",
        {"STATUS big 600": [status("passed")], "VERDICT big 600": [status("passed"), "END"]},
        lambda: send_all(["DONE big w"]),
    )
