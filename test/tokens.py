#!/usr/bin/env python3
"""Checks that the built server tells an empty TOKENS from none, in a real environment."""
import os
import subprocess

from harness import PORT, send_all, server

os.environ["TOKENS"] = ""
command = [os.environ["PROGRAM"], "--listen", f"127.0.0.1:{PORT}"]
refusal = subprocess.run(command, capture_output=True, text=True, timeout=30)
assert refusal.returncode == 2 and refusal.stdout == "", refusal
assert "TOKENS: it's empty" in refusal.stderr, refusal

del os.environ["TOKENS"]
with server("data", max_files=1_024):
    send_all(["OPEN b s r 60"])
