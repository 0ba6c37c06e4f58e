#!/usr/bin/env python3
"""Takes the built relay through the largest deed, over real sockets, with a kill before the closing.

The deed has 500 clauses of 16,000 bytes with 100 references each, and 50 parties with 100 seats.
PEOPLE is how many callers share those seats, and each makes 100 objections of 16,000 bytes. The test
runner sets PROGRAM and PORT.
"""
import concurrent.futures
import os
import time

from helpers.relay import LONGEST_TEXT, AttentiveClient, Relay

PEOPLE = int(os.environ.get("PEOPLE", 4))
CLAUSES, PARTIES, OBJECTIONS = 500, 50, 100


def clause_text(number):
    """Each clause refers to the hundred after it, and the last ones to the first."""
    references = " ".join(f"[{(number + step) % CLAUSES + 1}]" for step in range(100))
    return references.ljust(16_000, "x")


def deed_lines(version):
    return [f"{number} {version} {clause_text(number)}" for number in range(1, CLAUSES + 1)]


def draft(nora):
    """Returns each person's invitation code."""
    codes = {}
    for party in range(PARTIES):
        nora.ok(f"PARTY p{party} {'buyer' if party % 2 else 'seller'} director or 2 deputy")
        first = party % (PEOPLE // 2) * 2
        for person in [f"d{first}", f"d{first + 1}"]:
            codes.setdefault(person, nora.ok(f"INVITE {person} p{party} deputy"))

    for number in range(1, CLAUSES + 1):
        nora.ok(f"CLAUSE {number} {clause_text(number)}")

    nora.refused("PARTY extra buyer self", "full")
    nora.refused("INVITE extra p0 director", "full")
    nora.refused("PARTY d0 buyer self", "full")  # These two are also on the wrong side.
    nora.refused("INVITE p1 p0 director", "full")
    nora.refused("CLAUSE 501 Extra.", "bad")
    nora.refused(f"AMEND 1 {clause_text(1)}x", "bad")
    nora.refused(f"AMEND 1 {clause_text(1)[:-3]}\u200b", "bad")
    for start in ["[" * 15_990, "clause " * 2_284, "clause" + " " * 15_984]:
        nora.refused(f"AMEND 1 {start}clause 1", "unclear")

    return codes


def use_up_objections(caller):
    """Returns the number of the objection to each clause."""
    numbers = {}
    for clause in range(1, OBJECTIONS + 1):
        numbers[clause] = caller.ok(f"OBJECT {clause} {LONGEST_TEXT}")

    caller.refused(f"OBJECT {CLAUSES}", "full")
    return numbers


def take_deed_slowly(nora, callers, deed):
    """Every caller stalls after the first line, and Nora speaks meanwhile."""
    deadline = time.monotonic() + 120
    for caller in callers:
        caller.stop_listening()
        caller.post("DEED")
        assert caller.next_line() == "OK 500"

    nora.ok("ANSWER One moment.")
    time.sleep(1)
    for caller in callers:
        for line in deed:
            assert caller.next_line() == line

        assert caller.next_line().endswith(" answered One moment.")
        caller.start_listening()

    assert time.monotonic() < deadline


def main(relay, at_once):
    began = time.monotonic()

    def done(what):
        print(f"{time.monotonic() - began:6.1f} s  {what}", flush=True)

    nora = relay.sign_in(AttentiveClient)
    nora.ok("NEW The largest deed")
    nora.ok("CHAIR 1")
    codes = draft(nora)
    nora.ok("START")
    nora.ok(f"AMEND 1 {clause_text(1)}")
    done("drafted, and amended a clause that all the others depend on")

    callers = [relay.join(code, AttentiveClient) for code in codes.values()]
    plan = nora.listing("PLAN")
    assert len(plan) == 101 and plan[0].count(",") == CLAUSES - 1
    assert len(nora.listing("STATUS")) == 153
    done("joined and planned")

    deed = deed_lines(version=2)
    assert nora.listing("DEED") == deed
    assert callers[0].listing("DEED") == [f"{number} 2" for number in range(1, CLAUSES + 1)]
    done("listed the unread deed")

    for number in range(1, CLAUSES + 1):
        nora.refused("CLOSE", "unfinished")
        nora.ok(f"READ {number}")
        list(at_once.map(lambda caller: caller.ok(f"ACK {number} 2"), callers))

    assert all(caller.clauses_heard == CLAUSES for caller in callers)
    done("read and acknowledged")

    take_deed_slowly(nora, callers, deed)
    done("listed the deed to slow callers")

    objections = list(at_once.map(use_up_objections, callers))
    done("objected")

    standing = [line for line in nora.listing("PLAN") if line.startswith("objection ")]
    assert [int(line.split()[1]) for line in standing] == list(range(1, OBJECTIONS * PEOPLE + 1))
    done("planned again")

    for clause in range(1, OBJECTIONS + 1):
        nora.refused("CLOSE", "unfinished")
        for caller, numbers in zip(callers, objections):
            if clause % 2:
                nora.ok(f"OVERRULE {numbers[clause]} {LONGEST_TEXT}")
            caller.ok(f"ACK {clause} 2")

    done("overruled half of the objections, and withdrew the rest")

    relay.kill()
    relay.start()
    done("restarted after a kill")

    nora = relay.sign_in(AttentiveClient)
    nora.ok("CHAIR 1")
    nora.refused("READ 1", "paused")
    nora.ok("CLOSE")
    kinds = [line.split(" ", 3)[2] for line in nora.listing("RECORD")]
    assert kinds.count("acknowledged") == (CLAUSES + OBJECTIONS) * PEOPLE
    assert kinds.count("left") == PEOPLE + 1 and kinds[-1] == "closed"
    done("closed, and fetched the record")

    endings = [line.split(" ", 4)[4] for line in nora.listing("OBJECTIONS")]
    for outcome in ["withdrawn", "overruled"]:
        assert endings.count(f"{outcome} {LONGEST_TEXT}") * 2 == OBJECTIONS * PEOPLE == len(endings)

    done("listed the objections")

    callers = [relay.join(code, AttentiveClient) for code in codes.values()]
    for person, caller in zip(codes, callers):
        caller.ok("PING")
        assert caller.listing("DEED") == deed
        nora.ok(f"REVOKE {person}")
        assert caller.next_reply() == "BYE revoked"

    assert len(nora.listing("RECORD")) == len(kinds)
    done("listed the closed deed, and revoked every code")

    relay.process.terminate()
    assert nora.next_reply() == "BYE stopping"
    assert relay.process.wait(20) == 0, "the relay didn't stop cleanly"


with Relay(int(os.environ["PORT"]), silence="10m") as relay:
    main(relay, at_once=concurrent.futures.ThreadPoolExecutor(PEOPLE))
