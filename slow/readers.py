#!/usr/bin/env python3
"""Reads large verdicts from the built server at 1,000 lines a second, while other builds stream in.

It takes about two minutes, so the gate doesn't run it. Set PROGRAM and PORT, and start it in an
empty folder.
"""
import sys
import time
from concurrent.futures import ThreadPoolExecutor
from pathlib import Path

sys.path.append(str(Path(__file__).parent.parent / "test"))
from harness import connect, send_all, server

TESTS = 100_000


def name(number, size):
    return f"{number:0{size}}"


def start_build(build, size):
    send_all([f"OPEN {build} s r 600"])
    for first in range(0, TESTS, 1_000):
        send_all([f"LIST {build} {name(n, size)}" for n in range(first, first + 1_000)])
    send_all([f"SEAL {build} {TESTS}"])


def read_slowly(build, size, status, pause):
    with connect([f"VERDICT {build}"]) as reader, reader.makefile() as lines:
        assert next(lines) == (f"OK {status} listed={TESTS} passed=0 new=0 longstanding=0 flaky=0 "
                               f"missing={TESTS} skipped=0 lost=0\n")
        time.sleep(pause)
        for n in range(TESTS):
            line = next(lines)
            assert line == f"missing 0 0 {name(n, size)}\n", (build, n, line)
            if n % 100 == 0:
                time.sleep(0.1)
        assert next(lines) == "END\n"


with server("data", 1_024), ThreadPoolExecutor() as pool:
    builds = [("b", 110, "incomplete"), ("wide", 1_024, "incomplete"), ("open", 110, "running")]
    for build, size, _ in builds:
        start_build(build, size)
    send_all(["CLOSE b", "CLOSE wide"])
    readers = [pool.submit(read_slowly, *build, pause) for build in builds for pause in [0, 10]]

    time.sleep(5)
    last = name(TESTS - 1, 110)
    send_all([f"ASSIGN open w {last}", f"RESULT open w 1 pass {last}"])
    for n in range(5):
        start_build(f"other{n}", 1_024)

    for reader in readers:
        reader.result()
