#!/usr/bin/env python3
"""Redirects the built program's streams to real files, and checks that it never destroys a log."""
import itertools
import os
import subprocess
import tempfile
from pathlib import Path

SCOPES = ["", "--basic"]
LOG = b"a hunter2.\n"
COUNTS_ARE_LOG = b"logmask: --counts would overwrite the log\n"
INPUT_IS_OUTPUT = b"logmask: standard input and output are the same file\n"

Path("secrets").write_text("A=hunter2\n")
Path("f").write_bytes(LOG)


def files():
    return {path.name: path.read_bytes() for path in Path().iterdir()}


def run(arguments):
    # The limit on a file's size stops a run that feeds on its own output.
    command = ["bash", "-c", f'ulimit -f 64; exec "$PROGRAM" {arguments}']
    result = subprocess.run(command, input=LOG, capture_output=True, timeout=60)
    return result.returncode, result.stdout, result.stderr


def check_refused(arguments, message):
    before = files()
    for scope in SCOPES:
        result = run(f"{scope} {arguments}")
        assert result == (2, b"", message), (scope, arguments, result)
        assert files() == before, (scope, arguments)


check_refused("secrets --counts f < f", COUNTS_ARE_LOG)
check_refused("secrets < f >> f", INPUT_IS_OUTPUT)

# The shell empties this file before the program starts.
Path("empty").touch()
check_refused("secrets --counts empty > empty", COUNTS_ARE_LOG)
check_refused("secrets < empty > empty", INPUT_IS_OUTPUT)

# An empty list's warning isn't written either.
check_refused("empty < f >> f", INPUT_IS_OUTPUT)

# Every way to name the file, with every way to open it that keeps its contents.
os.link("f", "hard")
os.symlink("f", "soft")
NAMES = ["f", "./f", '"$PWD/f"', "hard", "soft", "/dev/fd/3"]
INPUTS, OUTPUTS = ["<", "<>"], [">>", "1<>"]
for name in NAMES:
    for redirect in INPUTS + OUTPUTS:
        check_refused(f"secrets --counts {name} 3<> f {redirect} f", COUNTS_ARE_LOG)

    for reading, writing in itertools.product(INPUTS, OUTPUTS):
        for options in ["", "--counts new", "--counts /dev/stdout"]:
            check_refused(f"secrets {options} 3<> f {reading} f {writing} {name}", INPUT_IS_OUTPUT)

check_refused("secrets --counts /dev/stdin < f", COUNTS_ARE_LOG)

# A file that has no name, and is partly read. The program reads no more of it.
with tempfile.TemporaryFile(buffering=0) as file:
    file.write(LOG)
    file.seek(1)
    command = [os.environ["PROGRAM"], "secrets"]
    result = subprocess.run(command, stdin=file, stdout=file, stderr=subprocess.PIPE, timeout=60)
    assert (result.returncode, result.stderr, file.read()) == (2, INPUT_IS_OUTPUT, LOG[1:])

# None of these can lose a log. Each has what it should print, and what it should leave in "out".
MASKED, COUNTS = b"a ***.\n", b"A 1\n"
for arguments, stdout, stderr, saved in [
    ("< f > out", b"", COUNTS, MASKED),
    ("--counts out < f", MASKED, b"", COUNTS),
    ("--counts /dev/stdout < f > out", b"", b"", MASKED + COUNTS),
    ("--counts /dev/stdout > out 2>&1", b"", b"", MASKED + COUNTS),
    ("--counts /dev/stderr > out 2>&1", b"", b"", MASKED + COUNTS),
    ("--counts /dev/stdout", MASKED + COUNTS, b"", b""),
    ("--counts /dev/fd/1", MASKED + COUNTS, b"", b""),
    ("--counts /dev/null < /dev/null > /dev/null", b"", b"", b""),
]:
    for scope in SCOPES:
        Path("out").write_bytes(b"")
        expected = files() | {"out": saved}
        result = run(f"{scope} secrets {arguments}")
        assert result == (0, stdout, stderr) and files() == expected, (scope, arguments, result)

# One terminal is both streams, and gets the counts too.
keyboard, terminal = os.openpty()
os.write(keyboard, LOG + b"\x04")
command = [os.environ["PROGRAM"], "secrets", "--counts", os.ttyname(terminal)]
subprocess.run(command, stdin=terminal, stdout=terminal, check=True, timeout=60)
