#!/usr/bin/env python3
"""Reads the built server's list of follow-ups, with 100,000 farmers who each use two numbers."""
import asyncio
import json
import os
import subprocess
import time

FARMERS = 100_000
GATEWAY, AGENT, OFFICE = (os.urandom(16).hex() for _ in range(3))
SETTINGS = {
    **os.environ,
    "GATEWAY_TOKENS": f"ussd:{GATEWAY}",
    "AGENT_TOKENS": f"amina:{AGENT}",
    "OFFICE_TOKENS": f"baraka:{OFFICE}",
    "PIN_KEY": os.urandom(32).hex(),
}


def send_all(token, method, requests, status=201, keys=None):
    """Sends each (path, body), 128 at a time and under any `keys`, and returns the replies in order."""
    replies = [None] * len(requests)
    waiting = enumerate(requests)

    async def connection():
        reader, writer = await asyncio.open_connection("127.0.0.1", os.environ["PORT"])
        for i, (path, body) in waiting:
            kind, text = ("text/csv", body) if isinstance(body, str) else ("application/json", json.dumps(body))
            key = f"idempotency-key: {keys[i]}\r\n" if keys else ""
            writer.write(f"{method} {path} HTTP/1.1\r\nhost: localhost\r\nauthorization: Bearer {token}\r\n{key}"
                         f"content-type: {kind}\r\ncontent-length: {len(text)}\r\n\r\n{text}".encode())
            head = (await reader.readuntil(b"\r\n\r\n")).lower()
            reply = await reader.readexactly(int(head.partition(b"content-length:")[2].partition(b"\r")[0] or 0))
            assert int(head[9:12]) == status, (path, head, reply[:200])
            replies[i] = json.loads(reply) if reply else None
        writer.close()

    async def connections():
        await asyncio.gather(*(connection() for _ in requests[:128]))

    asyncio.run(connections())
    return replies


def number(i):
    return f"+2547{i % FARMERS:08}"


def timed_page(query):
    """The best of three tries, since other tests share the machine."""
    times = []
    for _ in range(3):
        began = time.monotonic()
        [page] = send_all(OFFICE, "GET", [(f"/followups?limit=1000{query}", "")], status=200)
        times.append(time.monotonic() - began)
    print(f"a page of {len(page['items'])} took {min(times):.2f} s")
    assert min(times) < 1
    return page


def report_reassigned(numbers):
    for start in range(0, len(numbers), 10_000):
        rows = "".join(f"{number(i)},2021-01-01T00:00:00Z\n" for i in numbers[start:start + 10_000])
        send_all(OFFICE, "POST", [("/notices/upload", "number,reassigned_at\n" + rows)])


def enroll_all():
    enrolled = send_all(AGENT, "POST", [("/farmers", {"name": "W" * 400, "pin": "1234"})] * FARMERS)
    accounts = [farmer["account"] for farmer in enrolled]
    send_all(AGENT, "POST", [
        ("/links", {"number": number(i + step), "account": account, "role": role, "since": "2020-01-01T00:00:00Z"})
        for i, account in enumerate(accounts) for step, role in enumerate(["owner", "household"])])
    return accounts


def check_list():
    accounts = enroll_all()
    assert timed_page("") == {"items": [], "next": None}

    # Everyone loses a number, but still has another.
    report_reassigned(range(0, FARMERS, 2))
    assert timed_page("") == {"items": [], "next": None}

    callers = range(1, 3_000, 2)
    send_all(GATEWAY, "POST", [("/sessions", {"number": number(i), "account": accounts[i], "pin": "1234"})
                               for i in callers])
    report_reassigned(range(1, FARMERS, 2))
    exposed = {accounts[i] for i in callers}
    expected = [(account, "exposed") for account in sorted(exposed)]
    expected += [(account, "cut_off") for account in sorted(set(accounts) - exposed)]
    first = timed_page("")
    second = timed_page(f"&from={first['next']}")
    assert [(item["account"], item["reason"]) for item in first["items"] + second["items"]] == expected[:2_000]


def with_server(steps):
    server = subprocess.Popen([os.environ["PROGRAM"]], env=SETTINGS, stdout=subprocess.PIPE,
                              stderr=open("server.log", "a"))
    try:
        assert server.stdout.readline().startswith(b"ready")
        return steps()
    finally:
        server.kill()
        server.wait()


if __name__ == "__main__":
    with_server(check_list)
