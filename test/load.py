#!/usr/bin/env python3
"""Runs large builds through the built server, with many workers at once and a kill in between.

usage: load.py [TESTS [NAME_SIZE [WORKERS]]]
"""
import os
import socket
import subprocess
import sys
import threading
import time
from concurrent.futures import ThreadPoolExecutor
from contextlib import suppress

defaults = [20_000, 60, 100]
TESTS, NAME_SIZE, WORKERS = [int(word) for word in sys.argv[1:]] + defaults[len(sys.argv) - 1:]
PORT = int(os.environ["PORT"])


def start_server():
    command = [os.environ["PROGRAM"], "--listen", f"127.0.0.1:{PORT}", "--data", "data"]
    server = subprocess.Popen(command, stdout=subprocess.PIPE)
    assert server.stdout.readline().startswith(b"listening on"), "the server didn't start"
    return server


def exchange(lines):
    """Streams the lines on a new connection, and returns all the lines that come back."""
    for _ in range(120):
        replies = try_exchange(lines)
        if replies != ["ERR busy"]:  # A saturated server turns new connections away.
            return replies
        time.sleep(1)
    raise AssertionError("the server stayed busy")


def try_exchange(lines):
    with socket.create_connection(("127.0.0.1", PORT), timeout=300) as connection:
        def write():
            with suppress(OSError):  # If the server hangs up, the replies will show it.
                with connection.makefile("w") as stream:
                    stream.writelines(line + "\n" for line in lines)
                connection.shutdown(socket.SHUT_WR)

        writer = threading.Thread(target=write)
        writer.start()
        replies = []
        with suppress(ConnectionResetError):
            for line in connection.makefile():
                replies.append(line.rstrip("\n"))
        writer.join()
        return replies


def expect_all(reply, lines):
    replies = exchange(lines)
    assert replies == [reply] * len(lines), (len(replies), len(lines), set(replies))


def name(number):
    return f"tests/case {number:07} ".ljust(NAME_SIZE, "x")


def outcomes(number, revision):
    """Of each 100 tests, one is always broken, one is flaky, and one breaks on r2."""
    broken_on_r2 = ["fail"] if revision == "r2" else ["pass"]
    return {0: ["fail"], 1: ["fail", "pass"], 2: broken_on_r2}.get(number % 100, ["pass"])


def worker_lines(build, revision, worker):
    shard = range(worker, TESTS, WORKERS)
    lines = [f"ASSIGN {build} w{worker} {name(number)}" for number in shard]
    for number in shard:
        for attempt, outcome in enumerate(outcomes(number, revision), 1):
            lines.append(f"RESULT {build} w{worker} {attempt} {outcome} {name(number)}")
    return lines + [f"DONE {build} w{worker}"]


def timed(label, work):
    began = time.monotonic()
    result = work()
    print(f"{label}: {time.monotonic() - began:.1f} s", flush=True)
    return result


def run_workers(build, revision, reply):
    with ThreadPoolExecutor(min(WORKERS, 100)) as pool:
        list(pool.map(lambda n: expect_all(reply, worker_lines(build, revision, n)), range(WORKERS)))


def open_build(build, revision):
    listing = [f"LIST {build} {name(number)}" for number in range(TESTS)]
    expect_all("OK", [f"OPEN {build} app {revision} 600", *listing, f"SEAL {build} {TESTS}"])


def expected_verdict():
    kinds = ["longstanding 0 1", "flaky 1 1", "new 0 1"]
    each = TESTS // 100
    return [
        f"OK failed listed={TESTS} passed={TESTS - 3 * each} new={each} longstanding={each} "
        f"flaky={each} missing=0 skipped=0 lost=0",
        *(f"{kinds[n % 100]} {name(n)}" for n in range(TESTS) if n % 100 < 3),
        "END",
    ]


def rerun():
    """Reuses what passed in b2, and hands the rest to a worker."""
    open_build("b3", "r2")
    reuses = [f"REUSE b3 b2 {name(number)}" for number in range(TESTS)]
    for label, reply in [("reuse", "OK"), ("resend the reuses", "OK duplicate")]:
        replies = timed(label, lambda: exchange(reuses))
        assert replies == ["ERR nopass" if n % 100 < 3 else reply for n in range(TESTS)], set(replies)

    refused = [name(n) for n in range(TESTS) if n % 100 < 3]
    expect_all("OK", [
        *(f"ASSIGN b3 w {test}" for test in refused),
        *(f"RESULT b3 w 1 pass {test}" for test in refused),
        "DONE b3 w",
    ])
    assert exchange(["STATUS b3"]) == [
        f"OK passed listed={TESTS} passed={TESTS - len(refused)} new=0 longstanding=0 "
        f"flaky={len(refused)} missing=0 skipped=0 lost=0"
    ]


server = start_server()
try:
    for build, revision in [("b1", "r1"), ("b2", "r2")]:
        timed(f"list {build}", lambda: open_build(build, revision))
        assert len(timed("name all as missing", lambda: exchange([f"VERDICT {build}"]))) == TESTS + 2
        timed(f"run {build}", lambda: run_workers(build, revision, "OK"))

    server.kill()
    server.wait()
    server = timed("restart", start_server)
    timed("resend b2", lambda: run_workers("b2", "r2", "OK duplicate"))
    assert timed("verdict", lambda: exchange(["VERDICT b2 60"])) == expected_verdict()
    rerun()

    server.terminate()
    assert server.wait(30) == 0, "the server didn't stop cleanly"
finally:
    server.kill()
