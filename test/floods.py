#!/usr/bin/env python3
"""Sends the built program long stretches that each lie inside one mask."""
import os
import subprocess
from pathlib import Path

Path("secrets").write_text("A=mysecret\nB=aaaaaaaa\n")


def test_flood(opening, filler, closing, size=50_000_000):
    log = b"<" + opening + filler * (size // len(filler)) + closing + b">"
    for options in [[], ["--basic"]]:
        command = [os.environ["PROGRAM"], "secrets", *options]
        assert subprocess.run(command, input=log, capture_output=True, check=True).stdout == b"<***>"


test_flood(b"mysec", b"\n", b"ret")
test_flood(b"mysec", b"\x1b[0m", b"ret")
test_flood(b"mysec\x1b[", b"1;", b"mret")
test_flood(b"mysec\x1b[", b"1;\n", b"mret", size=5_000_000)
test_flood(b"", b"a", b"")
