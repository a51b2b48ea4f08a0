#!/usr/bin/env python3
"""Keeps the store busy with results that are slow to judge, while signs of life wait their turn.

Each of those tests is looked for on 1,000 ancestors that were built and didn't run it.

usage: backlog.py [WORKERS [TESTS_EACH]]
"""
import socket
import time
from concurrent.futures import ThreadPoolExecutor

from harness import (
    awaiting_retry_lines, connect, exchange, read_replies, retry_lines, send, send_all, server,
    set_up_lines, sizes,
)

WORKERS, TESTS_EACH = sizes(60, 150)


def tests_of(worker):
    return [f"u{worker}-{n}" for n in range(TESTS_EACH)]


def for_shard(worker, prefix):
    return [f"{prefix} {test}" for test in tests_of(worker)]


def report(worker):
    """It closes its sending side, which the server meets as it reads ahead."""
    with connect(for_shard(worker, f"RESULT slow w{worker} 1 fail")) as connection:
        connection.shutdown(socket.SHUT_WR)
        assert read_replies(connection, TESTS_EACH) == ["OK"] * TESTS_EACH


def share_connection(lines, reply, is_over):
    """Sends the lines in turn on one connection, without waiting for their replies."""
    with connect([]) as connection:
        sent = 0
        while not is_over():
            send(connection, [lines[sent % len(lines)]])
            sent += 1
            time.sleep(0.25)
        assert set(read_replies(connection, sent)) == {reply}, lines


with server("data", 1_024), ThreadPoolExecutor(WORKERS + 2) as pool:
    send_all([f"PARENT s r{n + 1} r{n}" for n in range(1_000)])
    ancestors = [awaiting_retry_lines(f"b{n}", revision=f"r{n}") for n in range(1_000)]
    send_all([line for lines in ancestors for line in lines])
    tests = [test for n in range(WORKERS) for test in tests_of(n)]
    send_all(set_up_lines("slow", tests, revision="r1000"))
    for n in range(WORKERS):
        send_all(for_shard(n, f"ASSIGN slow w{n}"))

    for build in ["live", "dead", "x", "y"]:
        send_all(awaiting_retry_lines(build, revision=build, timeout=2))
    for build in ["p", "q"]:
        send_all([f"OPEN {build} s {build} 2", f"LIST {build} t"])
    shards = [pool.submit(report, n) for n in range(WORKERS)]

    def is_over():
        return all(shard.done() for shard in shards)

    sharers = [
        pool.submit(share_connection, ["PING x w", "PING y w"], "OK", is_over),
        pool.submit(share_connection, ["LIST p t", "LIST q t"], "OK duplicate", is_over),
    ]
    while not is_over():
        time.sleep(0.2)
        send_all(["PING live w"])
    send_all(retry_lines("live") + retry_lines("x") + retry_lines("y") + ["SEAL p 1", "SEAL q 1"])

    for client in shards + sharers:
        client.result()
    *alive, dead = exchange(["STATUS live", "STATUS x", "STATUS y", "STATUS dead 60"])
    for status in alive:
        assert status.startswith("OK passed ") and status.endswith(" lost=0"), status
    assert dead.startswith("OK failed ") and dead.endswith(" lost=1"), dead
