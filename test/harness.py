"""How the scripts in this folder start the built server and send it requests.

It has no #! line, so `stet test --scripts` doesn't run it as a script of its own.
"""
import asyncio
import json
import os
import subprocess
from contextlib import contextmanager

GATEWAY, AGENT, OFFICE = (os.urandom(16).hex() for _ in range(3))
SETTINGS = {
    **os.environ,
    "GATEWAY_TOKENS": f"ussd:{GATEWAY}",
    "AGENT_TOKENS": f"amina:{AGENT}",
    "OFFICE_TOKENS": f"baraka:{OFFICE}",
    "PIN_KEY": os.urandom(32).hex(),
}
CONNECTIONS = 128
SECONDS_TO_REPLY = 60


@contextmanager
def running_server():
    """Starts the server on this script's data, and kills it at the end of the block."""
    with open("server.log", "a") as log:
        server = subprocess.Popen([os.environ["PROGRAM"]], env=SETTINGS, stdout=subprocess.PIPE, stderr=log)
    try:
        assert server.stdout.readline().startswith(b"ready")
        yield
    finally:
        server.kill()
        server.wait()


def send(token, method, path, body=None, status=201, key=None):
    """Sends one request, and returns its reply."""
    [reply] = send_all(token, method, [(path, body)], status, [key])
    return reply


def send_all(token, method, requests, status=201, keys=None):
    """Sends each (path, body), and returns the replies in order. Each has to have `status`."""
    replies = exchange_all(token, method, requests, keys)
    for (path, _), (got_status, reply) in zip(requests, replies):
        assert got_status == status, (path, got_status, str(reply)[:200])
    return [reply for _, reply in replies]


def enroll(count):
    """Enrolls farmers who have the longest name and the PIN 1234, and returns their account codes.

    If two enrollments in flight draw the same random code, one gets 503 and has to be sent again.
    That happens about once in a million here. The log has to give it as the cause of every 503.
    """
    farmer = {"name": "W" * 400, "pin": "1234"}
    replies = exchange_all(AGENT, "POST", [("/farmers", farmer)] * count)
    accounts = [reply["account"] for status, reply in replies if status == 201]
    refused = [status for status, _ in replies if status != 201]
    accounts += [send(AGENT, "POST", "/farmers", farmer)["account"] for _ in refused]
    with open("server.log") as log:
        assert refused == [503 for line in log if "503 two enrollments drew the same code" in line], refused
    return accounts


def exchange_all(token, method, requests, keys=None):
    """Sends each (path, body), many at a time and under any `keys`, and returns each (status, reply).

    A body that's a string is sent as CSV, and any other as JSON.
    """
    replies = [None] * len(requests)
    waiting = enumerate(requests)

    async def connection():
        reader, writer = await asyncio.open_connection("127.0.0.1", os.environ["PORT"])
        for i, (path, body) in waiting:
            writer.write(encode_request(token, method, path, body, keys[i] if keys else None))
            async with asyncio.timeout(SECONDS_TO_REPLY):
                replies[i] = await read_reply(reader)
        writer.close()

    async def connections():
        await asyncio.gather(*(connection() for _ in requests[:CONNECTIONS]))

    asyncio.run(connections())
    return replies


def encode_request(token, method, path, body, key):
    head = f"{method} {path} HTTP/1.1\r\nhost: localhost\r\nauthorization: Bearer {token}\r\n"
    if key:
        head += f"idempotency-key: {key}\r\n"
    if body is None:
        return f"{head}\r\n".encode()
    kind, text = ("text/csv", body) if isinstance(body, str) else ("application/json", json.dumps(body))
    content = text.encode()
    return f"{head}content-type: {kind}\r\ncontent-length: {len(content)}\r\n\r\n".encode() + content


async def read_reply(reader):
    head = (await reader.readuntil(b"\r\n\r\n")).lower()
    size = int(head.partition(b"content-length:")[2].partition(b"\r")[0] or 0)
    return int(head[9:12]), json.loads(await reader.readexactly(size)) if size else None
