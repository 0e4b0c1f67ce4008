#!/usr/bin/env python3
"""Sends the built server its largest upload, about numbers that are all in use, and then kills it."""
import http.client
import json
import os
import subprocess
import threading
import time
from concurrent.futures import ThreadPoolExecutor

MAX_ROWS = 10_000
GATEWAY, AGENT, OFFICE = (os.urandom(16).hex() for _ in range(3))
SETTINGS = {
    **os.environ,
    "GATEWAY_TOKENS": f"ussd:{GATEWAY}",
    "AGENT_TOKENS": f"amina:{AGENT}",
    "OFFICE_TOKENS": f"baraka:{OFFICE}",
    "PIN_KEY": os.urandom(32).hex(),
}
connections = threading.local()


def send(token, method, path, body=None, status=201, key=None):
    if not hasattr(connections, "current"):
        connections.current = http.client.HTTPConnection("127.0.0.1", os.environ["PORT"], timeout=60)
    is_csv = isinstance(body, str)
    headers = {
        "authorization": f"Bearer {token}",
        "content-type": "text/csv" if is_csv else "application/json",
    }
    if key:
        headers["idempotency-key"] = key
    connections.current.request(method, path, body if is_csv else body and json.dumps(body), headers)
    reply = connections.current.getresponse()
    text = reply.read()
    assert reply.status == status, (path, reply.status, text[:200])
    return json.loads(text) if text else None


def with_server(steps):
    server = subprocess.Popen([os.environ["PROGRAM"]], env=SETTINGS, stdout=subprocess.PIPE,
                              stderr=open("server.log", "a"))
    try:
        assert server.stdout.readline().startswith(b"ready")
        return steps()
    finally:
        server.kill()
        server.wait()
        vars(connections).clear()


def enroll_and_call(number):
    account = send(AGENT, "POST", "/farmers", {"name": "W" * 400, "pin": "1234"})["account"]
    link = {"number": number, "account": account, "role": "owner", "since": "2020-01-01T00:00:00Z"}
    send(AGENT, "POST", "/links", link)
    call = {"number": number, "account": account, "pin": "1234"}
    session = send(GATEWAY, "POST", "/sessions", call)
    assert session["access"] == "full"
    return call, session["id"]


def timed_upload(file, key=None):
    began = time.monotonic()
    reply = send(OFFICE, "POST", "/notices/upload", file, key=key)
    print(f"{MAX_ROWS} notices took {time.monotonic() - began:.2f} s")
    return reply


def upload():
    numbers = [f"07{i:08}" for i in range(MAX_ROWS)]
    with ThreadPoolExecutor(32) as pool:
        calls = list(pool.map(enroll_and_call, numbers))
    call, session = calls[-1]
    send(GATEWAY, "POST", f"/sessions/{session}/records", {"text": "m" * 4_000})

    rows = [f"{number},2021-01-01T00:00:00+03:00,{'x' * 160}\n" for number in numbers]
    file = "number,reassigned_at,remark\n" + "".join(rows)
    send(OFFICE, "POST", "/notices/upload", file + rows[0], status=413)

    # The wrong year leaves everyone linked, so this is the longest reply. A repeat gets it too.
    mistyped = file.replace(",2021-", ",2011-")
    reply = timed_upload(mistyped, key="mistyped")
    assert reply["still_linked"] == [{"number": "+254" + each["number"][1:], "account": each["account"]}
                                     for each, _ in calls]
    assert timed_upload(mistyped, key="mistyped") == reply

    reply = timed_upload(file)
    late = reply["late"]
    assert reply["still_linked"] == []
    assert [notice["sessions"] for notice in late] == [1] * MAX_ROWS
    return call, session, late[-1]["id"]


def check_after_restart(call, session, notice):
    found = send(OFFICE, "GET", f"/notices/{notice}/sessions", status=200)["items"]
    assert [(item["id"], item["exposed_account"]) for item in found] == [(session, call["account"])]
    send(GATEWAY, "GET", f"/sessions/{session}/records", status=403)
    assert send(GATEWAY, "POST", "/sessions", call)["access"] == "see_agent"


for bad in [{"PIN_KEY": "too short"}, {"OFFICE_TOKENS": f"baraka:{GATEWAY}"}]:
    refused = subprocess.run([os.environ["PROGRAM"]], env=SETTINGS | bad, timeout=30)
    assert refused.returncode == 2, bad

saved = with_server(upload)
with_server(lambda: check_after_restart(*saved))
