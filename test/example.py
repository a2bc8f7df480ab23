#!/usr/bin/env python3
"""Plays README.md's example of a sale and a return, and expects every reply to be as shown."""
import re
import socket

from support.server import PORT, PROJECT, SAMPLE_CATALOG, serving

readme = (PROJECT / "README.md").read_text(encoding="utf-8")
tokens = dict(re.findall(r"(\w+_TOKENS)=(\S+)", readme))
exchanges = re.findall(r"^    > (.*)\n((?:    [^>].*\n)+)", readme, re.M)
assert exchanges, "README.md has no example"

with serving(SAMPLE_CATALOG, "data", **tokens):
    for request, shown in exchanges:
        if request.startswith("HELLO"):
            connection = socket.create_connection(("127.0.0.1", PORT), timeout=60)
            stream = connection.makefile("rw", encoding="utf-8")
        print(request, file=stream, flush=True)
        for line in shown.splitlines():
            reply = stream.readline().rstrip()
            assert reply == line.strip(), f"{request} gave {reply}"
