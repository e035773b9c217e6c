#!/usr/bin/env python3
"""Redirects the built program's streams to real files, and checks that it never destroys a log."""
import subprocess
from pathlib import Path

LOG = b"a hunter2.\n"
COUNTS_ARE_LOG = b"logmask: --counts would overwrite the log\n"
INPUT_IS_OUTPUT = b"logmask: standard input and output are the same file\n"

Path("secrets").write_text("A=hunter2\n")
Path("f").write_bytes(LOG)


def files():
    return {path.name: path.read_bytes() for path in Path().iterdir()}


def run(arguments):
    # The limit on a file's size stops a run that feeds on its own output.
    command = ["bash", "-c", f'ulimit -f 64; exec "$PROGRAM" {arguments}']
    result = subprocess.run(command, input=LOG, capture_output=True, timeout=60)
    return result.returncode, result.stdout, result.stderr


def check_refused(arguments, message):
    before = files()
    result = run(arguments)
    assert result == (2, b"", message), (arguments, result)
    assert files() == before, arguments


check_refused("secrets --counts f < f", COUNTS_ARE_LOG)
check_refused("secrets < f >> f", INPUT_IS_OUTPUT)

# The shell empties this file before the program starts.
Path("empty").touch()
check_refused("secrets --counts empty > empty", COUNTS_ARE_LOG)
