#!/usr/bin/env python3
"""Has one gateway sign in to the built server 100,001 times, each with its own idempotency-key."""
import time

from harness import GATEWAY, OFFICE, running_server, send, send_all

SIGN_INS = 100_001
NUMBER = "0712345678"


def sign_in(counts, status=201):
    keys = [f"call-{count}" for count in counts]
    return send_all(GATEWAY, "POST", [("/sessions", {"number": NUMBER})] * len(keys), status, keys)


def count_sessions():
    file = f"number,reassigned_at\n{NUMBER},2021-01-01T00:00:00Z\n"
    return send(OFFICE, "POST", "/notices/upload", file)["late"][0]["sessions"]


def check_repeat():
    [reply] = sign_in([0], status=409)
    assert reply["error"] == "already_done"
    assert count_sessions() == SIGN_INS


with running_server():
    began = time.monotonic()
    sign_in(range(SIGN_INS))
    print(f"{SIGN_INS} sign-ins took {time.monotonic() - began:.2f} s")
    check_repeat()

with running_server():
    check_repeat()
    sign_in([SIGN_INS])
