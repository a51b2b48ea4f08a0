#!/usr/bin/env python3
"""Crowds the built server with readers, and checks that a live worker isn't taken for dead."""
import time
from contextlib import ExitStack

from harness import connect, exchange, read_replies, send_all, server

TIMEOUT = 5


def start_worker():
    """Its one test has failed, so the build fails if the worker is lost before its retry."""
    send_all([f"OPEN b app r1 {TIMEOUT}", "LIST b t", "SEAL b 1", "ASSIGN b w t",
              "RESULT b w 1 fail t"])


def finish_worker():
    send_all(["RESULT b w 2 pass t", "DONE b w"])
    status = exchange(["STATUS b"])
    assert status[0].startswith("OK passed "), status


def try_full_server():
    """Idle clients take every connection, so the worker is turned away for two timeouts."""
    with server("full", max_files=256), ExitStack() as readers:
        send_all(["OPEN slow app r1 3600"])
        start_worker()
        for _ in range(150):
            readers.enter_context(connect(["STATUS slow"]))
            time.sleep(0.005)

        for _ in range(2 * TIMEOUT):
            time.sleep(1)
            reply = exchange(["PING b w"])
            assert reply == ["ERR busy"], reply

        readers.close()
        time.sleep(1)
        finish_worker()


def try_busy_server():
    """Readers ask for three timeouts' work at once, and the worker connects for each ping.

    Each has a build of its own, and changes it before it asks again, so no work can be shared.
    """
    with server("busy", max_files=4096), ExitStack() as stack:
        builds, tests = [f"big{n}" for n in range(40)], 10_000
        for build in builds:
            send_all([f"OPEN {build} app r1 3600"])
            for first in range(0, tests, 1_000):
                send_all([f"LIST {build} t{n}" for n in range(first, first + 1_000)])
        began = time.monotonic()
        exchange([f"STATUS {build}" for build in builds])
        turns = int(3 * TIMEOUT / (time.monotonic() - began)) + 1

        start_worker()
        readers = [stack.enter_context(connect([f"LIST {build} t0", f"STATUS {build}"] * turns))
                   for build in builds]
        for _ in range(2 * TIMEOUT):
            send_all(["PING b w"])
            time.sleep(1)

        finish_worker()
        for reader in readers:
            for status in read_replies(reader, 2 * turns)[1::2]:
                assert status.startswith(f"OK listing listed={tests} "), status


try_full_server()
try_busy_server()
