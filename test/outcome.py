#!/usr/bin/env python3
"""Has many readers wait for a large build, and checks that they all get its outcome soon.

usage: outcome.py [TESTS [READERS]]
"""
import threading
import time
from concurrent.futures import ThreadPoolExecutor
from contextlib import ExitStack, contextmanager

from harness import connect, read_replies, send_all, server, set_up_lines, sizes, status_line

TESTS, READERS = sizes(300_000, 200)
NAMES = [f"t{n:07}" for n in range(TESTS)]
LAST_NAMES = NAMES[::1_000]  # These are the last to be reported.


def send_for(names, prefix):
    send_all([f"{prefix} {name}" for name in sorted(names)])


@contextmanager
def pinging():
    is_over = threading.Event()

    def ping():
        while not is_over.wait(0.01):
            send_all(["PING big w"])

    with ThreadPoolExecutor() as pool:
        worker = pool.submit(ping)
        try:
            yield
        finally:
            is_over.set()
        worker.result()


def expect_answers(label, answers, event=()):
    """`answers` has the lines that each request should get, within 10 seconds of the event."""
    with ExitStack() as stack:
        readers = [(stack.enter_context(connect([request])), answer)
                   for request, answer in answers.items() for _ in range(READERS)]
        time.sleep(1)
        began = time.monotonic()
        send_all(event)
        for reader, answer in readers:
            lines = read_replies(reader, len(answer))
            assert lines == answer, (label, lines[:3])
            assert time.monotonic() - began < 10, f"{label}: an answer was late"
        print(f"{label}: {time.monotonic() - began:.1f} s", flush=True)


with server("data", 4_096):
    send_all(set_up_lines("big", NAMES))
    send_for(NAMES, "ASSIGN big w")
    send_for(set(NAMES) - set(LAST_NAMES), "RESULT big w 1 pass")

    # Their waits run out while the build keeps changing, and its few lines are far apart.
    running = status_line("running", passed=TESTS - len(LAST_NAMES), missing=len(LAST_NAMES))
    lines = [f"missing 0 0 {name}" for name in LAST_NAMES]
    with pinging():
        expect_answers(
            "their time is up",
            {"STATUS big 1": [running], "VERDICT big 1": [running, *lines, "END"]},
        )

    send_for(LAST_NAMES, "RESULT big w 1 pass")
    passed = status_line("passed", passed=TESTS)
    expect_answers(
        "the build passes",
        {"STATUS big 600": [passed], "VERDICT big 600": [passed, "END"]},
        event=["DONE big w"],
    )
    expect_answers("they come later", {"STATUS big": [passed], "VERDICT big": [passed, "END"]})
