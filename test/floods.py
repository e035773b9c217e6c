#!/usr/bin/env python3
"""Sends the built program long stretches that each lie inside one mask."""
import os
import subprocess
from pathlib import Path

Path("secrets").write_text("A=mysecret\nB=aaaaaaaa\n")


def test_flood(opening, filler, closing, size=50_000_000, put_back=b""):
    count = size // len(filler)
    log = b"<" + opening + filler * count + closing + b">"
    masked = b"<***" + put_back * count + b">"
    for options in [[], ["--basic"]]:
        command = [os.environ["PROGRAM"], "secrets", *options]
        assert subprocess.run(command, input=log, capture_output=True, check=True).stdout == masked


test_flood(b"mysec", b"\n", b"ret")
test_flood(b"mysec", b"\x1b[0m", b"ret", put_back=b"\x1b[0m")
test_flood(b"mysec\x1b[", b"1;", b"mret")
test_flood(b"mysec\x1b[", b"1;\n", b"mret", size=5_000_000)
test_flood(b"", b"a", b"")
test_flood(b"a", b"\x1b[1\nma", b"", size=5_000_000, put_back=b"\x1b[1m")
