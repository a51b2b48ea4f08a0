#!/usr/bin/env python3
"""Reads large verdicts from the built server at 1,000 lines a second, while other builds stream in.

It takes about two minutes, so the gate doesn't run it. Set PROGRAM and PORT, and start it in an
empty folder.
"""
import sys
import time
from concurrent.futures import ThreadPoolExecutor
from pathlib import Path

sys.path.append(str(Path(__file__).parent.parent / "test"))
from harness import connect, send_all, server, set_up_lines, status_line

TESTS = 100_000


def names(size):
    return [f"{number:0{size}}" for number in range(TESTS)]


def read_slowly(build, size, status, pause):
    with connect([f"VERDICT {build}"]) as reader, reader.makefile() as lines:
        assert next(lines) == status_line(status, missing=TESTS) + "\n"
        time.sleep(pause)
        for n, name in enumerate(names(size)):
            line = next(lines)
            assert line == f"missing 0 0 {name}\n", (build, n, line)
            if n % 100 == 0:
                time.sleep(0.1)
        assert next(lines) == "END\n"


with server("data", 1_024), ThreadPoolExecutor() as pool:
    builds = [("b", 110, "incomplete"), ("wide", 1_024, "incomplete"), ("open", 110, "running")]
    for build, size, _ in builds:
        send_all(set_up_lines(build, names(size)))
    send_all(["CLOSE b", "CLOSE wide"])
    readers = [pool.submit(read_slowly, *build, pause) for build in builds for pause in [0, 10]]

    time.sleep(5)
    last = names(110)[-1]
    send_all([f"ASSIGN open w {last}", f"RESULT open w 1 pass {last}"])
    for n in range(5):
        send_all(set_up_lines(f"other{n}", names(1_024)))

    for reader in readers:
        reader.result()
