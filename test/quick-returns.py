#!/usr/bin/env python3
"""Checks the record's times when a caller drops out and returns within a millisecond.

That takes a real clock.
"""
from datetime import datetime

from helpers.relay import Relay

with Relay() as relay:
    nora = relay.sign_in()
    for request in ["NEW Sale", "CHAIR 1", "PARTY bea buyer self"]:
        nora.ok(request)

    code = nora.ok("INVITE bea bea self")
    for _ in range(100):
        relay.join(code).hang_up()

    record = nora.listing("RECORD")
    times = [datetime.fromisoformat(line.split()[1].rstrip("Z")) for line in record]
    for at in range(1, len(record)):
        assert times[at - 1] <= times[at], record[at - 1:at + 1]
