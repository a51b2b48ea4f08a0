"""What the scripts share: starting the built server, talking to it, and the protocol's lines."""
import os
import resource
import socket
import subprocess
import sys
import threading
from contextlib import contextmanager, suppress

PORT = int(os.environ["PORT"])
COMMAND = [os.environ["PROGRAM"], "--listen", f"127.0.0.1:{PORT}"]


def sizes(*defaults):
    """Returns the numbers on the command line, and then the defaults of those that it leaves out.

    The gate gives none, so larger runs are made by hand.
    """
    given = [int(word) for word in sys.argv[1:]]
    return given + list(defaults[len(given):])


@contextmanager
def server(data, max_files=None):
    """Yields the server's process once it's listening, and kills it afterward."""
    def limit_files():
        resource.setrlimit(resource.RLIMIT_NOFILE, (max_files, max_files))

    process = subprocess.Popen(
        [*COMMAND, "--data", data],
        stdout=subprocess.PIPE,
        preexec_fn=limit_files if max_files else None,
    )
    try:
        assert process.stdout.readline().startswith(b"listening on"), "the server didn't start"
        yield process
    finally:
        process.kill()
        process.wait()


def connect(lines):
    connection = socket.create_connection(("127.0.0.1", PORT), timeout=300)
    send(connection, lines)
    return connection


def send(connection, lines):
    connection.sendall("".join(line + "\n" for line in lines).encode())


def read_replies(connection, count):
    with connection.makefile() as stream:
        return [stream.readline().rstrip("\n") for _ in range(count)]


def read_to_end(connection):
    with connection.makefile() as stream:
        return stream.read().splitlines()


def in_background(work):
    """Runs `work` in a thread, which ends quietly if the server hangs up or is killed."""
    def run():
        with suppress(OSError):
            work()

    threading.Thread(target=run, daemon=True).start()


def exchange(lines, to_end=False):
    """Streams any number of lines on a new connection, and returns a line of reply for each.

    With `to_end`, it closes its sending side after them, and returns all that comes back.
    """
    with connect([]) as connection:
        def write():
            send(connection, lines)
            if to_end:
                connection.shutdown(socket.SHUT_WR)

        in_background(write)  # The server stops reading if its replies aren't read meanwhile.
        return read_to_end(connection) if to_end else read_replies(connection, len(lines))


def send_all(lines, reply="OK"):
    replies = exchange(lines)
    assert replies == [reply] * len(lines), set(replies)


def set_up_lines(build, tests, suite="s", revision="r", timeout=600):
    """The lines that open, list and seal a build."""
    return [
        f"OPEN {build} {suite} {revision} {timeout}",
        *(f"LIST {build} {test}" for test in tests),
        f"SEAL {build} {len(tests)}",
    ]


def awaiting_retry_lines(build, **plan):
    """The lines of a build whose one test has failed, so it fails if its worker is lost now."""
    failure = [f"ASSIGN {build} w t", f"RESULT {build} w 1 fail t"]
    return set_up_lines(build, ["t"], **plan) + failure


def retry_lines(build):
    """The lines with which that build's worker makes it pass."""
    return [f"RESULT {build} w 2 pass t", f"DONE {build} w"]


def status_line(status, passed=0, new=0, longstanding=0, flaky=0, missing=0, lost=0):
    """The first line of a verdict on a build whose tests have just those findings."""
    listed = passed + new + longstanding + flaky + missing
    return (f"OK {status} listed={listed} passed={passed} new={new} longstanding={longstanding} "
            f"flaky={flaky} missing={missing} skipped=0 lost={lost}")
