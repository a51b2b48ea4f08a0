#!/usr/bin/env python3
"""Keeps the store busy with results that are slow to judge, while signs of life wait their turn.

Each of those tests is looked for on 1,000 ancestors that were built and didn't run it.

usage: backlog.py [WORKERS [TESTS_EACH]]
"""
import socket
import sys
import time
from concurrent.futures import ThreadPoolExecutor

from harness import connect, exchange, read_replies, send_all, server

defaults = [60, 150]
WORKERS, TESTS_EACH = [int(word) for word in sys.argv[1:]] + defaults[len(sys.argv) - 1:]


def start_list(build, revision, timeout):
    return [f"OPEN {build} app {revision} {timeout}", f"LIST {build} t"]


def start_build(build, revision, timeout):
    return start_list(build, revision, timeout) + [
        f"SEAL {build} 1",
        f"ASSIGN {build} w t",
        f"RESULT {build} w 1 fail t",
    ]


def for_shard(worker, prefix):
    return [f"{prefix} u{worker}-{n}" for n in range(TESTS_EACH)]


def report(worker):
    """It closes its sending side, which the server meets as it reads ahead."""
    with connect(for_shard(worker, f"RESULT slow w{worker} 1 fail")) as connection:
        connection.shutdown(socket.SHUT_WR)
        assert read_replies(connection, TESTS_EACH) == ["OK"] * TESTS_EACH


def share_connection(lines, reply, is_over):
    """Sends the lines in turn on one connection, without waiting for their replies."""
    with connect([]) as connection:
        sent = 0
        while not is_over():
            connection.sendall(f"{lines[sent % len(lines)]}\n".encode())
            sent += 1
            time.sleep(0.25)
        assert set(read_replies(connection, sent)) == {reply}, lines


def retry(build):
    return [f"RESULT {build} w 2 pass t", f"DONE {build} w"]


with server("data", 1_024), ThreadPoolExecutor(WORKERS + 2) as pool:
    send_all([f"PARENT app r{n + 1} r{n}" for n in range(1_000)])
    send_all([line for n in range(1_000) for line in start_build(f"b{n}", f"r{n}", 600)])
    send_all(["OPEN slow app r1000 600"])
    for n in range(WORKERS):
        send_all(for_shard(n, "LIST slow"))
    send_all([f"SEAL slow {WORKERS * TESTS_EACH}"])
    for n in range(WORKERS):
        send_all(for_shard(n, f"ASSIGN slow w{n}"))

    send_all([
        *(line for build in ["live", "dead", "x", "y"] for line in start_build(build, build, 2)),
        *(line for build in ["p", "q"] for line in start_list(build, build, 2)),
    ])
    shards = [pool.submit(report, n) for n in range(WORKERS)]

    def is_over():
        return all(shard.done() for shard in shards)

    sharers = [
        pool.submit(share_connection, ["PING x w", "PING y w"], "OK", is_over),
        pool.submit(share_connection, ["LIST p t", "LIST q t"], "OK duplicate", is_over),
    ]
    while not is_over():
        time.sleep(0.2)
        send_all(["PING live w"])
    send_all(retry("live") + retry("x") + retry("y") + ["SEAL p 1", "SEAL q 1"])

    for client in shards + sharers:
        client.result()
    *alive, dead = exchange(["STATUS live", "STATUS x", "STATUS y", "STATUS dead 60"])
    for status in alive:
        assert status.startswith("OK passed ") and status.endswith(" lost=0"), status
    assert dead.startswith("OK failed ") and dead.endswith(" lost=1"), dead
