#!/usr/bin/env python3
"""Plays README.md's example on the built relay, and expects each reply as it's shown there."""
import pathlib
import re

from helpers.relay import Client, Relay

CODE = re.compile(r"\b[0-9a-f]{32}\b")

readme = (pathlib.Path(__file__).parent.parent / "README.md").read_text(encoding="utf-8")
transcript = readme.split("```transcript\n")[1].split("```")[0]
exchanges = re.findall(r"^(\w+)> +(.*)\n((?: .*\n)+)", transcript, re.MULTILINE)
assert len(exchanges) == transcript.count("> ") > 0

with Relay(NOTARIES=re.search(r"NOTARIES=(\S+)", readme)[1]) as relay:
    clients = {person: Client(relay.port) for person in {person for person, _, _ in exchanges}}
    real_codes = {}
    for person, request, reply in exchanges:
        clients[person].post(CODE.sub(lambda code: real_codes[code[0]], request))
        for shown in reply.splitlines():
            line = clients[person].next_reply()
            assert CODE.sub("CODE", line) == CODE.sub("CODE", shown.strip()), f"{request} gave {line}"
            real_codes.update(zip(CODE.findall(shown), CODE.findall(line)))
