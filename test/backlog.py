#!/usr/bin/env python3
"""Keeps the store busy with results that are slow to judge, while a worker's pings wait their turn.

Each of those tests is looked for on 1,000 ancestors that were built and didn't run it.
"""
import time
from concurrent.futures import ThreadPoolExecutor

from harness import exchange, send_all, server

WORKERS, TESTS_EACH = 60, 150


def start_build(build, revision, timeout):
    return [
        f"OPEN {build} app {revision} {timeout}",
        f"LIST {build} t",
        f"SEAL {build} 1",
        f"ASSIGN {build} w t",
        f"RESULT {build} w 1 fail t",
    ]


def for_shard(worker, prefix):
    return [f"{prefix} u{worker}-{n}" for n in range(TESTS_EACH)]


with server("data", 1_024), ThreadPoolExecutor(WORKERS) as pool:
    send_all([f"PARENT app r{n + 1} r{n}" for n in range(1_000)])
    send_all([line for n in range(1_000) for line in start_build(f"b{n}", f"r{n}", 600)])
    send_all(["OPEN slow app r1000 600"])
    for n in range(WORKERS):
        send_all(for_shard(n, "LIST slow"))
    send_all([f"SEAL slow {WORKERS * TESTS_EACH}"])
    for n in range(WORKERS):
        send_all(for_shard(n, f"ASSIGN slow w{n}"))

    send_all(start_build("live", "x", 2) + start_build("dead", "y", 2))
    shards = [
        pool.submit(send_all, for_shard(n, f"RESULT slow w{n} 1 fail")) for n in range(WORKERS)
    ]
    while not all(shard.done() for shard in shards):
        time.sleep(0.2)
        send_all(["PING live w"])
    send_all(["RESULT live w 2 pass t", "DONE live w"])

    for shard in shards:
        shard.result()
    live, dead = exchange(["STATUS live", "STATUS dead 60"])
    assert live.startswith("OK passed ") and live.endswith(" lost=0"), live
    assert dead.startswith("OK failed ") and dead.endswith(" lost=1"), dead
