#!/usr/bin/env python3
"""Checks the record's times when a caller drops out and returns within a millisecond.

That takes a real clock. The test runner sets PROGRAM and PORT.
"""
import os
import socket
import subprocess
from datetime import datetime

PORT, TOKEN = int(os.environ["PORT"]), "nora-0123456789abcdef"


def connect():
    with socket.create_connection(("127.0.0.1", PORT), timeout=60) as connection:
        return connection.makefile("rwb")


def next_reply(client):
    return next(line for line in client if not line.startswith(b"* ")).decode().strip()


def ok(client, request):
    client.write(request.encode() + b"\n")
    client.flush()
    reply = next_reply(client)
    assert reply.startswith("OK"), f"{request} gave {reply}"
    return reply[3:]


relay = subprocess.Popen(
    [os.environ["PROGRAM"], "--listen", f"127.0.0.1:{PORT}", "--silence", "10m"],
    env={**os.environ, "NOTARIES": f"nora:{TOKEN}", "DATA": "data"},
    stdout=subprocess.PIPE,
)
try:
    assert relay.stdout.readline().startswith(b"listening"), "the relay didn't start"
    nora = connect()
    for request in [f"NOTARY {TOKEN}", "NEW Sale", "CHAIR 1", "PARTY bea buyer self"]:
        ok(nora, request)

    code = ok(nora, "INVITE bea bea self")
    for _ in range(100):
        with connect() as bea:
            ok(bea, f"JOIN {code}")

    record = [next_reply(nora) for _ in range(int(ok(nora, "RECORD")))]
    times = [datetime.fromisoformat(line.split()[1].rstrip("Z")) for line in record]
    for at in range(1, len(record)):
        assert times[at - 1] <= times[at], record[at - 1:at + 1]
finally:
    relay.kill()
