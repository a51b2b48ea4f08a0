#!/usr/bin/env python3
"""Has more readers wait than the built server has room for, and checks that builds go on."""
import socket
import struct
import time
from collections import Counter
from contextlib import ExitStack, contextmanager

from harness import (
    connect, exchange, read_replies, read_to_end, send_all, server, set_up_lines, status_line,
)

MAX_FILES = 1_024  # This makes room for 448 connections.
PLACES = 224


@contextmanager
def long_build(data):
    with server(data, MAX_FILES):
        send_all([*set_up_lines("long", ["t"], timeout=3_600), "ASSIGN long w t"])
        yield


def abandon_waits():
    for _ in range(600):
        connect(["STATUS long 3600"]).close()
        time.sleep(0.002)


def at_once(work):
    began = time.monotonic()
    result = work()
    assert time.monotonic() - began < 1.5, "the reply was late"
    return result


def expect(actual, expected):
    assert actual == expected, (actual, expected)


def expect_refusal():
    with connect(["STATUS long 60"]) as reader:
        expect(at_once(lambda: read_to_end(reader)), ["ERR busy"])


def expect_free_place():
    send_all(["OPEN c s r 60"])
    began = time.monotonic()
    expect(exchange(["STATUS c 1"]), [status_line("listing")])
    assert time.monotonic() - began >= 1, "the reader didn't wait"


def try_other_clients():
    with long_build("others"):
        abandon_waits()
        send_all(["PING long w"])
        expect(exchange(["STATUS long"]), [status_line("running", missing=1)])
        expect(exchange(["STATUS nope 60"]), ["ERR nobuild"])
        expect_refusal()


def try_dead_worker():
    with long_build("dead"):
        abandon_waits()
        send_all([*set_up_lines("b", ["t"], timeout=3), "ASSIGN b w t"])
        deadline = time.monotonic() + 10
        while time.monotonic() < deadline:
            expect_refusal()
            time.sleep(0.5)
        replies = at_once(lambda: exchange(["STATUS b 60"]))
        expect(replies, [status_line("incomplete", missing=1, lost=1)])


def try_freed_places():
    with long_build("freed"):
        abandon_waits()
        send_all(["CLOSE long"])
        time.sleep(2)
        expect_free_place()


def try_reset_readers():
    with long_build("reset"):
        readers = [connect(["STATUS long 3600"]) for _ in range(PLACES)]
        time.sleep(1)
        expect_refusal()
        readers[0].setsockopt(socket.SOL_SOCKET, socket.SO_LINGER, struct.pack("ii", 1, 0))
        readers[0].close()
        time.sleep(0.5)
        expect_free_place()


def try_half_closed_readers():
    with long_build("half"), ExitStack() as stack:
        readers = [stack.enter_context(connect(["VERDICT long 60"])) for _ in range(200)]
        for reader in readers[::2]:
            reader.shutdown(socket.SHUT_WR)
        time.sleep(1.5)
        send_all(["RESULT long w 1 pass t", "DONE long w"])
        for reader in readers:
            expect(read_replies(reader, 2), [status_line("passed", passed=1), "END"])


def try_readers_that_stay():
    """Nobody hangs up, even after a refusal."""
    with long_build("stay"), ExitStack() as stack:
        readers = [stack.enter_context(connect(["STATUS long 60"])) for _ in range(600)]
        send_all(["PING long w"])
        time.sleep(1)
        send_all(["CLOSE long"])
        replies = Counter(read_replies(reader, 1)[0] for reader in readers)
        status = status_line("incomplete", missing=1, lost=1)
        expect(replies, {status: PLACES, "ERR busy": 600 - PLACES})


try_other_clients()
try_dead_worker()
try_freed_places()
try_reset_readers()
try_half_closed_readers()
try_readers_that_stay()
