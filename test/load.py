#!/usr/bin/env python3
"""Runs large builds through the built server, with many workers at once and a kill in between.

usage: load.py [TESTS [NAME_SIZE [WORKERS]]]
"""
import time
from concurrent.futures import ThreadPoolExecutor

from harness import exchange, server, set_up_lines, sizes, status_line

TESTS, NAME_SIZE, WORKERS = sizes(20_000, 60, 100)


def exchange_when_free(lines):
    """Returns all that comes back. A saturated server turns new connections away, so it retries."""
    for _ in range(120):
        replies = exchange(lines, to_end=True)
        if replies != ["ERR busy"]:
            return replies
        time.sleep(1)
    raise AssertionError("the server stayed busy")


def expect_all(reply, lines):
    replies = exchange_when_free(lines)
    assert replies == [reply] * len(lines), (len(replies), len(lines), set(replies))


def name(number):
    return f"tests/case {number:07} ".ljust(NAME_SIZE, "x")


def outcomes(number, revision):
    """Of each 100 tests, one is always broken, one is flaky, and one breaks on r2."""
    broken_on_r2 = ["fail"] if revision == "r2" else ["pass"]
    return {0: ["fail"], 1: ["fail", "pass"], 2: broken_on_r2}.get(number % 100, ["pass"])


def worker_lines(build, revision, worker):
    shard = range(worker, TESTS, WORKERS)
    lines = [f"ASSIGN {build} w{worker} {name(number)}" for number in shard]
    for number in shard:
        for attempt, outcome in enumerate(outcomes(number, revision), 1):
            lines.append(f"RESULT {build} w{worker} {attempt} {outcome} {name(number)}")
    return lines + [f"DONE {build} w{worker}"]


def timed(label, work):
    began = time.monotonic()
    result = work()
    print(f"{label}: {time.monotonic() - began:.1f} s", flush=True)
    return result


def run_workers(build, revision, reply):
    def run(worker):
        expect_all(reply, worker_lines(build, revision, worker))

    with ThreadPoolExecutor(min(WORKERS, 100)) as pool:
        list(pool.map(run, range(WORKERS)))


def open_build(build, revision):
    expect_all("OK", set_up_lines(build, [name(n) for n in range(TESTS)], revision=revision))


def expected_verdict():
    kinds = ["longstanding 0 1", "flaky 1 1", "new 0 1"]
    each = TESTS // 100
    return [
        status_line("failed", passed=TESTS - 3 * each, new=each, longstanding=each, flaky=each),
        *(f"{kinds[n % 100]} {name(n)}" for n in range(TESTS) if n % 100 < 3),
        "END",
    ]


def rerun():
    """Reuses what passed in b2, and hands the rest to a worker."""
    open_build("b3", "r2")
    reuses = [f"REUSE b3 b2 {name(number)}" for number in range(TESTS)]
    for label, reply in [("reuse", "OK"), ("resend the reuses", "OK duplicate")]:
        replies = timed(label, lambda: exchange_when_free(reuses))
        expected = ["ERR nopass" if n % 100 < 3 else reply for n in range(TESTS)]
        assert replies == expected, set(replies)

    refused = [name(n) for n in range(TESTS) if n % 100 < 3]
    expect_all("OK", [
        *(f"ASSIGN b3 w {test}" for test in refused),
        *(f"RESULT b3 w 1 pass {test}" for test in refused),
        "DONE b3 w",
    ])
    status = status_line("passed", passed=TESTS - len(refused), flaky=len(refused))
    assert exchange_when_free(["STATUS b3"]) == [status]


with server("data"):
    for build, revision in [("b1", "r1"), ("b2", "r2")]:
        timed(f"list {build}", lambda: open_build(build, revision))
        verdict = timed("name all as missing", lambda: exchange_when_free([f"VERDICT {build}"]))
        assert len(verdict) == TESTS + 2
        timed(f"run {build}", lambda: run_workers(build, revision, "OK"))

killed_at = time.monotonic()
with server("data") as process:
    print(f"restart: {time.monotonic() - killed_at:.1f} s", flush=True)
    timed("resend b2", lambda: run_workers("b2", "r2", "OK duplicate"))
    assert timed("verdict", lambda: exchange_when_free(["VERDICT b2 60"])) == expected_verdict()
    rerun()

    process.terminate()
    assert process.wait(30) == 0, "the server didn't stop cleanly"
