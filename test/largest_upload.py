#!/usr/bin/env python3
"""Sends the built server its largest upload, about numbers that are all in use, and then kills it."""
import time

from harness import AGENT, GATEWAY, OFFICE, enroll, running_server, send, send_all

MAX_ROWS = 10_000


def enroll_and_call(numbers):
    """Gives each number an owner who signs in, and returns each call with its session's id."""
    users = [{"number": number, "account": account} for number, account in zip(numbers, enroll(len(numbers)))]
    send_all(AGENT, "POST", [("/links", user | {"role": "owner", "since": "2020-01-01T00:00:00Z"}) for user in users])
    calls = [user | {"pin": "1234"} for user in users]
    sessions = send_all(GATEWAY, "POST", [("/sessions", call) for call in calls])
    assert all(session["access"] == "full" for session in sessions)
    return [(call, session["id"]) for call, session in zip(calls, sessions)]


def timed_upload(file, key=None):
    began = time.monotonic()
    reply = send(OFFICE, "POST", "/notices/upload", file, key=key)
    print(f"{MAX_ROWS} notices took {time.monotonic() - began:.2f} s")
    return reply


def upload():
    numbers = [f"07{i:08}" for i in range(MAX_ROWS)]
    calls = enroll_and_call(numbers)
    call, session = calls[-1]
    send(GATEWAY, "POST", f"/sessions/{session}/records", {"text": "m" * 4_000})

    rows = [f"{number},2021-01-01T00:00:00+03:00,{'x' * 160}\n" for number in numbers]
    file = "number,reassigned_at,remark\n" + "".join(rows)
    send(OFFICE, "POST", "/notices/upload", file + rows[0], status=413)

    # The wrong year leaves everyone linked, so this is the longest reply. A repeat gets it too.
    mistyped = file.replace(",2021-", ",2011-")
    reply = timed_upload(mistyped, key="mistyped")
    assert reply["still_linked"] == [{"number": "+254" + each["number"][1:], "account": each["account"]}
                                     for each, _ in calls]
    assert timed_upload(mistyped, key="mistyped") == reply

    reply = timed_upload(file)
    late = reply["late"]
    assert reply["still_linked"] == []
    assert [notice["sessions"] for notice in late] == [1] * MAX_ROWS
    return call, session, late[-1]["id"]


def check_after_restart(call, session, notice):
    found = send(OFFICE, "GET", f"/notices/{notice}/sessions", status=200)["items"]
    assert [(item["id"], item["exposed_account"]) for item in found] == [(session, call["account"])]
    send(GATEWAY, "GET", f"/sessions/{session}/records", status=403)
    assert send(GATEWAY, "POST", "/sessions", call)["access"] == "see_agent"


with running_server():
    saved = upload()

with running_server():
    check_after_restart(*saved)
