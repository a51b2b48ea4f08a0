#!/usr/bin/env python3
"""Checks that the built server tells an empty TOKENS from none, in a real environment."""
import os
import subprocess

from harness import COMMAND, send_all, server

os.environ["TOKENS"] = ""
refusal = subprocess.run(COMMAND, capture_output=True, text=True, timeout=30)
assert refusal.returncode == 2 and refusal.stdout == "", refusal
assert "TOKENS: it's empty" in refusal.stderr, refusal

del os.environ["TOKENS"]
with server("data", max_files=1_024):
    send_all(["OPEN b s r 60"])
