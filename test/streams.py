#!/usr/bin/env python3
"""Has clients stream faster than the built server can save, so that real sockets fill up."""
import time
from contextlib import ExitStack

from harness import (
    awaiting_retry_lines, connect, exchange, in_background, read_replies, retry_lines, send,
    send_all, server, set_up_lines,
)


def flood(connection, line, reads):
    def write():
        while True:
            connection.sendall(f"{line}\n".encode() * 1_000)

    def read():
        while connection.recv(1 << 16):
            pass

    in_background(write)
    if reads:
        in_background(read)


def try_result_behind_burst():
    """The burst is more than the server's socket holds, so the result waits in the sender's."""
    burst = ["PING busy w"] * 250_000
    with connect(awaiting_retry_lines("live", timeout=1)) as shared:
        assert read_replies(shared, 5) == ["OK"] * 5
        lines = [*burst, *retry_lines("live"), "STATUS live"]
        in_background(lambda: send(shared, lines))
        *replies, status = read_replies(shared, len(lines))
    assert set(replies) == {"OK"}, set(replies)
    assert status.startswith("OK passed ") and status.endswith(" lost=0"), status


def try_dead_worker(connection):
    """It died on a connection that goes on streaming."""
    send(connection, [*set_up_lines("dead", ["t"], timeout=1), "ASSIGN dead w t"])
    assert read_replies(connection, 4) == ["OK"] * 4
    flood(connection, "PING busy w", reads=True)
    began = time.monotonic()
    [status] = exchange(["STATUS dead 120"])
    assert status.startswith("OK incomplete ") and status.endswith(" lost=1"), status
    print(f"a dead worker's build ended after {time.monotonic() - began:.1f} s")


with server("data", 1_024), ExitStack() as stack:
    send_all([*set_up_lines("busy", ["t"]), "ASSIGN busy w t"])
    flood(stack.enter_context(connect([])), "STATUS busy", reads=False)
    for _ in range(16):
        flood(stack.enter_context(connect([])), "PING busy w", reads=True)
    try_result_behind_burst()
    try_dead_worker(stack.enter_context(connect([])))
