#!/usr/bin/env python3
"""Takes the built relay through the largest deed, over real sockets, with a kill before the closing.

The deed has 500 clauses of 16,000 bytes with 100 references each, and 50 parties with 100 seats.
PEOPLE is how many callers share those seats, and each makes 100 objections of 16,000 bytes. The test
runner sets PROGRAM and PORT.
"""
import asyncio
import os
import subprocess
import time

PORT = int(os.environ["PORT"])
PEOPLE = int(os.environ.get("PEOPLE", 4))
CLAUSES, PARTIES, TOKEN = 500, 50, "nora-0123456789abcdef"
OBJECTIONS, LONGEST_TEXT = 100, "x" * 16_000


class Client:
    """Keeps reading its connection, and sets the replies apart from the notices."""

    @classmethod
    async def connect(cls, greeting):
        self = cls()
        self.reader, self.writer = await asyncio.open_connection("127.0.0.1", PORT)
        self.replies, self.clauses_heard = asyncio.Queue(), 0
        self.listening = asyncio.create_task(self.listen())
        await self.ok(greeting)
        return self

    async def listen(self):
        while line := await self.reader.readline():
            if not line.startswith(b"* "):
                self.replies.put_nowait(line.decode().rstrip("\n"))
            elif line.split(b" ", 4)[3] == b"read":
                self.clauses_heard += 1

    async def next_reply(self):
        return await asyncio.wait_for(self.replies.get(), 60)

    async def send(self, request):
        self.writer.write(request.encode() + b"\n")
        return await self.next_reply()

    async def ok(self, request):
        reply = await self.send(request)
        assert reply.startswith("OK"), f"{request[:40]} gave {reply}"
        return reply[3:]

    async def refused(self, request, word):
        reply = await self.send(request)
        assert reply.startswith(f"ERR {word} "), f"{request[:40]} gave {reply}"

    async def listing(self, request):
        return [await self.next_reply() for _ in range(int(await self.ok(request)))]


def start_relay(relays):
    relays.append(subprocess.Popen(
        [os.environ["PROGRAM"], "--listen", f"127.0.0.1:{PORT}", "--silence", "10m"],
        env={**os.environ, "NOTARIES": f"nora:{TOKEN}", "DATA": "data"},
        stdout=subprocess.PIPE,
    ))
    assert relays[-1].stdout.readline().startswith(b"listening"), "the relay didn't start"


def clause_text(number):
    """Each clause refers to the hundred after it, and the last ones to the first."""
    references = " ".join(f"[{(number + step) % CLAUSES + 1}]" for step in range(100))
    return references.ljust(16_000, "x")


def deed_lines(version):
    return [f"{number} {version} {clause_text(number)}" for number in range(1, CLAUSES + 1)]


async def draft(nora):
    """Returns each person's invitation code."""
    codes = {}
    for party in range(PARTIES):
        await nora.ok(f"PARTY p{party} {'buyer' if party % 2 else 'seller'} director or 2 deputy")
        first = party % (PEOPLE // 2) * 2
        for person in [f"d{first}", f"d{first + 1}"]:
            codes.setdefault(person, await nora.ok(f"INVITE {person} p{party} deputy"))

    for number in range(1, CLAUSES + 1):
        await nora.ok(f"CLAUSE {number} {clause_text(number)}")

    await nora.refused("PARTY extra buyer self", "full")
    await nora.refused("INVITE extra p0 director", "full")
    await nora.refused("PARTY d0 buyer self", "full")  # These two are also on the wrong side.
    await nora.refused("INVITE p1 p0 director", "full")
    await nora.refused("CLAUSE 501 Extra.", "bad")
    await nora.refused(f"AMEND 1 {clause_text(1)}x", "bad")
    await nora.refused(f"AMEND 1 {clause_text(1)[:-3]}\u200b", "bad")
    for start in ["[" * 15_990, "clause " * 2_284, "clause" + " " * 15_984]:
        await nora.refused(f"AMEND 1 {start}clause 1", "unclear")

    return codes


async def use_up_objections(caller):
    """Returns the number of the objection to each clause."""
    numbers = {}
    for clause in range(1, OBJECTIONS + 1):
        numbers[clause] = await caller.ok(f"OBJECT {clause} {LONGEST_TEXT}")

    await caller.refused(f"OBJECT {CLAUSES}", "full")
    return numbers


async def take_deed_slowly(nora, callers, deed):
    """Every caller stalls after the first line, and Nora speaks meanwhile."""
    for caller in callers:
        await caller.ok("PING")  # No notice is left to come.
        caller.listening.cancel()
        await asyncio.wait([caller.listening])
        caller.writer.write(b"DEED\n")
        assert await caller.reader.readline() == b"OK 500\n"

    await nora.ok("ANSWER One moment.")
    await asyncio.sleep(1)
    for caller in callers:
        for line in deed:
            assert await caller.reader.readline() == f"{line}\n".encode()

        assert (await caller.reader.readline()).endswith(b" answered One moment.\n")
        caller.listening = asyncio.create_task(caller.listen())


async def main(relays):
    began = time.monotonic()

    def done(what):
        print(f"{time.monotonic() - began:6.1f} s  {what}", flush=True)

    start_relay(relays)
    nora = await Client.connect(f"NOTARY {TOKEN}")
    await nora.ok("NEW The largest deed")
    await nora.ok("CHAIR 1")
    codes = await draft(nora)
    await nora.ok("START")
    await nora.ok(f"AMEND 1 {clause_text(1)}")
    done("drafted, and amended a clause that all the others depend on")

    callers = [await Client.connect(f"JOIN {code}") for code in codes.values()]
    plan = await nora.listing("PLAN")
    assert len(plan) == 101 and plan[0].count(",") == CLAUSES - 1
    assert len(await nora.listing("STATUS")) == 153
    done("joined and planned")

    deed = deed_lines(version=2)
    assert await nora.listing("DEED") == deed
    assert await callers[0].listing("DEED") == [f"{number} 2" for number in range(1, CLAUSES + 1)]
    done("listed the unread deed")

    for number in range(1, CLAUSES + 1):
        await nora.refused("CLOSE", "unfinished")
        await nora.ok(f"READ {number}")
        await asyncio.gather(*(caller.ok(f"ACK {number} 2") for caller in callers))

    assert all(caller.clauses_heard == CLAUSES for caller in callers)
    done("read and acknowledged")

    await asyncio.wait_for(take_deed_slowly(nora, callers, deed), 120)
    done("listed the deed to slow callers")

    objections = await asyncio.gather(*(use_up_objections(caller) for caller in callers))
    done("objected")

    standing = [line for line in await nora.listing("PLAN") if line.startswith("objection ")]
    assert [int(line.split()[1]) for line in standing] == list(range(1, OBJECTIONS * PEOPLE + 1))
    done("planned again")

    for clause in range(1, OBJECTIONS + 1):
        await nora.refused("CLOSE", "unfinished")
        for caller, numbers in zip(callers, objections):
            if clause % 2:
                await nora.ok(f"OVERRULE {numbers[clause]} {LONGEST_TEXT}")
            await caller.ok(f"ACK {clause} 2")

    done("overruled half of the objections, and withdrew the rest")

    for client in callers + [nora]:
        client.listening.cancel()

    relays[-1].kill()
    relays[-1].wait()
    start_relay(relays)
    done("restarted after a kill")

    nora = await Client.connect(f"NOTARY {TOKEN}")
    await nora.ok("CHAIR 1")
    await nora.refused("READ 1", "paused")
    await nora.ok("CLOSE")
    kinds = [line.split(" ", 3)[2] for line in await nora.listing("RECORD")]
    assert kinds.count("acknowledged") == (CLAUSES + OBJECTIONS) * PEOPLE
    assert kinds.count("left") == PEOPLE + 1 and kinds[-1] == "closed"
    done("closed, and fetched the record")

    endings = [line.split(" ", 4)[4] for line in await nora.listing("OBJECTIONS")]
    for outcome in ["withdrawn", "overruled"]:
        assert endings.count(f"{outcome} {LONGEST_TEXT}") * 2 == OBJECTIONS * PEOPLE == len(endings)

    done("listed the objections")

    callers = [await Client.connect(f"JOIN {code}") for code in codes.values()]
    for person, caller in zip(codes, callers):
        await caller.ok("PING")
        assert await caller.listing("DEED") == deed
        await nora.ok(f"REVOKE {person}")
        assert await caller.next_reply() == "BYE revoked"

    assert len(await nora.listing("RECORD")) == len(kinds)
    done("listed the closed deed, and revoked every code")

    relays[-1].terminate()
    assert await nora.next_reply() == "BYE stopping"
    assert relays[-1].wait(20) == 0, "the relay didn't stop cleanly"


started = []
try:
    asyncio.run(main(started))
finally:
    for relay in started:
        relay.kill()
