"""Starts the built server with a limit on its open files, and talks to it."""
import os
import resource
import socket
import subprocess
from contextlib import contextmanager

PORT = int(os.environ["PORT"])


@contextmanager
def server(data, max_files):
    process = subprocess.Popen(
        [os.environ["PROGRAM"], "--listen", f"127.0.0.1:{PORT}", "--data", data],
        stdout=subprocess.PIPE,
        preexec_fn=lambda: resource.setrlimit(resource.RLIMIT_NOFILE, (max_files, max_files)),
    )
    try:
        assert process.stdout.readline().startswith(b"listening on"), "the server didn't start"
        yield
    finally:
        process.kill()
        process.wait()


def connect(lines):
    connection = socket.create_connection(("127.0.0.1", PORT), timeout=300)
    connection.sendall("".join(line + "\n" for line in lines).encode())
    return connection


def read_replies(connection, count):
    with connection.makefile() as stream:
        return [stream.readline().rstrip("\n") for _ in range(count)]


def exchange(lines):
    with connect(lines) as connection:
        return read_replies(connection, len(lines))


def send_all(lines):
    replies = exchange(lines)
    assert replies == ["OK"] * len(lines), replies
