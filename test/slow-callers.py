#!/usr/bin/env python3
"""Has a caller fall far behind, or find the memory full. That takes real sockets and real memory."""
import concurrent.futures
import contextlib
import time

from helpers.relay import LONGEST_TEXT, Client, Relay

SILENCE = 5  # in seconds, for the tests of silence
DROPPED_BY = SILENCE + 2  # README.md promises the dropout within two more seconds.
SECONDS_PER_CLAUSE = 0.032  # for a slow caller, who takes 500 KB a second
CLAUSES_PER_PING = 30  # That's about one PING a second.


class Sale:
    """An open reading, in which Di and Bea are present and have acknowledged every clause."""

    def __init__(self, relay, clauses, text):
        self.relay, self.nora = relay, relay.sign_in()
        self.nora.ok(f"CHAIR {self.nora.ok('NEW Sale')}")
        self.nora.ok("PARTY acme seller director or 2 deputy")
        self.nora.ok("PARTY bea buyer self")
        self.codes = {}
        self.invite("di", "acme director")
        self.invite("bea", "bea self")
        for number in range(1, clauses + 1):
            self.nora.ok(f"CLAUSE {number} {text}")

        self.nora.ok("START")
        self.di, self.bea = self.join("di"), self.join("bea")
        for number in range(1, clauses + 1):
            self.nora.ok(f"READ {number}")
            for caller in [self.di, self.bea]:
                caller.ok(f"ACK {number} 1")

    def invite(self, person, seat):
        self.codes[person] = self.nora.ok(f"INVITE {person} {seat}")

    def join(self, person):
        return self.relay.join(self.codes[person])

    def try_to_join(self, person, *requests):
        """Sends any requests right behind the JOIN. Returns the client, and the JOIN's reply."""
        client = Client(self.relay.port)
        return client, client.send("\n".join([f"JOIN {self.codes[person]}", *requests]))

    def close_waits_for(self):
        return self.nora.refused("CLOSE", "waiting").split()[-1].split(",")


@contextlib.contextmanager
def new_sale(clauses, text, **settings):
    with Relay(**settings) as relay:
        yield Sale(relay, clauses, text)


def stall_in_largest_deed(caller):
    assert caller.ok("DEED") == "500"
    assert caller.next_reply() == f"1 1 {LONGEST_TEXT}"


def objection_behind_the_deed():
    with new_sale(500, LONGEST_TEXT) as sale:
        stall_in_largest_deed(sale.bea)
        sale.bea.post("OBJECT 1")
        time.sleep(1)
        assert sale.close_waits_for() == ["bea"]
        for number in range(2, 501):
            assert sale.bea.next_reply() == f"{number} 1 {LONGEST_TEXT}"

        assert sale.bea.next_reply() == "OK 1"
        sale.nora.refused("CLOSE", "unfinished")
        assert sale.nora.ok("OBJECTIONS") == "1"
        assert sale.nora.next_reply() == "1 bea 1 1 standing"


def ping_behind_the_deed():
    with new_sale(500, LONGEST_TEXT) as sale:
        stall_in_largest_deed(sale.bea)
        sale.bea.post("PING")
        time.sleep(1)
        sale.nora.ok("CLOSE")


def objection_behind_questions():
    with new_sale(1, "Sold.") as sale:
        sale.bea.ok("PING")
        sale.bea.notices.clear()
        questions = [str(number).ljust(16_000, "?") for number in range(1_000)]
        for question in questions:
            sale.di.ok(f"ASK {question}")
            sale.nora.ok("PING")

        sale.bea.post("PING\nOBJECT 1\nPING")
        time.sleep(1)
        assert sale.close_waits_for() == ["bea"]
        assert [sale.bea.next_reply() for _ in range(3)] == ["OK", "OK 1", "OK"]
        assert sale.bea.notices == [f"asked di {it}" for it in questions] + ["objected 1 bea 1 1"]


def objection_behind_a_refused_join():
    with new_sale(1, "Sold.") as sale:
        for _ in range(999):
            assert sale.try_to_join("bea")[1] == "OK bea Sale"

        bea, welcome = sale.try_to_join("bea", "OBJECT 1")
        assert welcome.startswith("ERR full "), welcome
        sale.nora.ok("CLOSE")


def frozen_while_being_read_to():
    with new_sale(1, LONGEST_TEXT, silence=f"{SILENCE}s") as sale:
        deadline = time.monotonic() + DROPPED_BY
        sale.bea.ok("OBJECT 1")
        while time.monotonic() < deadline:
            sale.nora.send("READ 1")
            sale.di.ok("PING")
            time.sleep(1 / 7)

        sale.nora.refused("READ 1", "paused")
        sale.nora.refused("OVERRULE 1 No.", "paused")
        assert sale.nora.notices[-2:] == ["left bea disconnected", "paused for bea"]


def slow_clause_numbers(sale):
    """Has Bea ask for the largest deed, and yields each clause's number when it's time for her to
    take it. Nora and Di PING meanwhile."""
    began = time.monotonic()
    stall_in_largest_deed(sale.bea)
    for number in range(2, 501):
        time.sleep(max(0, began + number * SECONDS_PER_CLAUSE - time.monotonic()))
        if number % CLAUSES_PER_PING == 0:
            sale.nora.ok("PING")
            sale.di.ok("PING")

        yield number


def pinging_while_taking_the_deed():
    with new_sale(500, LONGEST_TEXT, silence=f"{SILENCE}s") as sale:
        pings = 0
        for number in slow_clause_numbers(sale):
            if number % CLAUSES_PER_PING == 0:
                sale.bea.post("PING")
                pings += 1

            assert sale.bea.next_reply() == f"{number} 1 {LONGEST_TEXT}"

        sale.nora.ok("PING")
        assert "left bea disconnected" not in sale.nora.notices
        assert [sale.bea.next_reply() for _ in range(pings)] == ["OK"] * pings


def silent_while_taking_the_deed():
    with new_sale(500, LONGEST_TEXT, silence=f"{SILENCE}s") as sale:
        for number in slow_clause_numbers(sale):
            with contextlib.suppress(ConnectionResetError):
                sale.bea.next_reply()

            if number * SECONDS_PER_CLAUSE >= DROPPED_BY:
                break

        sale.nora.ok("PING")
        assert "left bea disconnected" in sale.nora.notices


def fill_memory(sale):
    """Deputies ask ever shorter questions, until none can be saved."""
    deputies, size = [f"deputy-{number}" for number in range(8)], len(LONGEST_TEXT)
    for name in deputies:
        sale.invite(name, "acme deputy")

    deputy, welcome = sale.try_to_join(deputies[-1])
    while size > 0 and welcome.startswith("OK"):
        reply = deputy.send(f"ASK {'?' * size}")
        for other in [sale.nora, sale.di, sale.bea]:
            other.ok("PING")
            other.notices.clear()

        if reply.startswith("ERR full "):
            deputies.pop()
        elif reply != "OK":
            size //= 4

        if reply != "OK":
            deputy, welcome = sale.try_to_join(deputies[-1])


def objection_when_memory_is_full():
    with new_sale(40, "Sold.", STET_MEMORY="64M") as sale:
        crowd = Sale(sale.relay, 1, LONGEST_TEXT)
        for number in range(60):
            crowd.invite(f"flooder-{number}", "acme deputy")

        flooders = [crowd.join(f"flooder-{number}") for number in range(60)]
        fill_memory(sale)

        # This is larger than what didn't fit, but the store may free some memory at any time.
        reply = sale.bea.send(f"OBJECT 1 {LONGEST_TEXT}")

        # What the relay reads ahead for these mustn't cost the notary her connection.
        for flooder in flooders:
            flooder.post("DEED\n" * 15_000)

        time.sleep(2)
        if reply == "OK 1":
            sale.nora.refused("CLOSE", "unfinished")
        else:
            assert reply.startswith("ERR down "), reply
            assert "bea" in sale.close_waits_for()


# Each has a relay of its own, and most of their time goes in waiting.
with concurrent.futures.ThreadPoolExecutor(3) as pool:
    for outcome in [
        pool.submit(pinging_while_taking_the_deed),
        pool.submit(silent_while_taking_the_deed),
        pool.submit(frozen_while_being_read_to),
        pool.submit(objection_behind_the_deed),
        pool.submit(ping_behind_the_deed),
        pool.submit(objection_behind_questions),
        pool.submit(objection_behind_a_refused_join),
        pool.submit(objection_when_memory_is_full),
    ]:
        outcome.result()
