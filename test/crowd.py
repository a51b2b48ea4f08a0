#!/usr/bin/env python3
"""Crowds the built server with readers, and checks that a live worker isn't taken for dead."""
import time
from contextlib import ExitStack

from harness import (
    awaiting_retry_lines, connect, exchange, read_replies, retry_lines, send_all, server,
)

TIMEOUT = 5


def finish_worker():
    send_all(retry_lines("b"))
    status = exchange(["STATUS b"])
    assert status[0].startswith("OK passed "), status


def try_full_server():
    """Idle clients take every connection, so the worker is turned away for two timeouts."""
    with server("full", max_files=256), ExitStack() as readers:
        send_all(["OPEN slow s r 3600"])
        send_all(awaiting_retry_lines("b", timeout=TIMEOUT))
        for _ in range(150):
            readers.enter_context(connect(["STATUS slow"]))
            time.sleep(0.005)

        for _ in range(2 * TIMEOUT):
            time.sleep(1)
            reply = exchange(["PING b w"])
            assert reply == ["ERR busy"], reply

        readers.close()
        time.sleep(1)
        finish_worker()


def try_busy_server():
    """Readers ask for three timeouts' work at once, and the worker connects for each ping.

    Each has a build of its own, and changes it before it asks again, so no work can be shared.
    """
    with server("busy", max_files=4096), ExitStack() as stack:
        builds, tests = [f"big{n}" for n in range(40)], 10_000
        for build in builds:
            send_all([f"OPEN {build} s r 3600", *(f"LIST {build} t{n}" for n in range(tests))])
        began = time.monotonic()
        exchange([f"STATUS {build}" for build in builds])
        turns = int(3 * TIMEOUT / (time.monotonic() - began)) + 1

        send_all(awaiting_retry_lines("b", timeout=TIMEOUT))
        readers = [stack.enter_context(connect([f"LIST {build} t0", f"STATUS {build}"] * turns))
                   for build in builds]
        for _ in range(2 * TIMEOUT):
            send_all(["PING b w"])
            time.sleep(1)

        finish_worker()
        for reader in readers:
            for status in read_replies(reader, 2 * turns)[1::2]:
                assert status.startswith(f"OK listing listed={tests} "), status


try_full_server()
try_busy_server()
