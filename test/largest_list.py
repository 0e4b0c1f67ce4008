#!/usr/bin/env python3
"""Reads the built server's list of follow-ups, with 100,000 farmers who each use two numbers."""
import time

from harness import AGENT, GATEWAY, OFFICE, enroll, running_server, send, send_all

FARMERS = 100_000


def number(i):
    return f"+2547{i % FARMERS:08}"


def timed_page(query):
    """The best of three tries, since other tests share the machine."""
    times = []
    for _ in range(3):
        began = time.monotonic()
        page = send(OFFICE, "GET", f"/followups?limit=1000{query}", status=200)
        times.append(time.monotonic() - began)
    print(f"a page of {len(page['items'])} took {min(times):.2f} s")
    assert min(times) < 1
    return page


def report_reassigned(numbers):
    for start in range(0, len(numbers), 10_000):
        rows = "".join(f"{number(i)},2021-01-01T00:00:00Z\n" for i in numbers[start:start + 10_000])
        send(OFFICE, "POST", "/notices/upload", "number,reassigned_at\n" + rows)


def enroll_and_link():
    accounts = enroll(FARMERS)
    send_all(AGENT, "POST", [
        ("/links", {"number": number(i + step), "account": account, "role": role, "since": "2020-01-01T00:00:00Z"})
        for i, account in enumerate(accounts) for step, role in enumerate(["owner", "household"])])
    return accounts


def check_list():
    accounts = enroll_and_link()
    assert timed_page("") == {"items": [], "next": None}

    # Everyone loses a number, but still has another.
    report_reassigned(range(0, FARMERS, 2))
    assert timed_page("") == {"items": [], "next": None}

    callers = range(1, 3_000, 2)
    send_all(GATEWAY, "POST", [("/sessions", {"number": number(i), "account": accounts[i], "pin": "1234"})
                               for i in callers])
    report_reassigned(range(1, FARMERS, 2))
    exposed = {accounts[i] for i in callers}
    expected = [(account, "exposed") for account in sorted(exposed)]
    expected += [(account, "cut_off") for account in sorted(set(accounts) - exposed)]
    first = timed_page("")
    second = timed_page(f"&from={first['next']}")
    assert [(item["account"], item["reason"]) for item in first["items"] + second["items"]] == expected[:2_000]


with running_server():
    check_list()
