#!/usr/bin/env python3
"""Stops the built program while it holds most of a secret, which must never come out."""
import os
import signal
import subprocess
from pathlib import Path

SIGNALS = [signal.SIGINT, signal.SIGTERM, signal.SIGHUP]

# If whatever runs this script ignores one, the program would inherit that.
for number in SIGNALS:
    signal.signal(number, signal.SIG_DFL)

Path("secrets").write_text("A=hunter2\n")
Path("counts").write_text("from an earlier run\n")
for number in SIGNALS:
    for options in [[], ["--counts", "counts"], ["--basic"], ["--basic", "--counts", "counts"]]:
        pipes = dict(stdin=subprocess.PIPE, stdout=subprocess.PIPE, stderr=subprocess.PIPE)
        with subprocess.Popen([os.environ["PROGRAM"], "secrets", *options], **pipes) as masker:
            masker.stdin.write(b"hunter2, hunter")
            masker.stdin.flush()
            assert masker.stdout.read(5) == b"***, "

            masker.send_signal(number)
            assert masker.wait(timeout=20) == -number
            assert masker.stdout.read() == b"" and masker.stderr.read() == b""
            assert Path("counts").read_text() == "from an earlier run\n"
