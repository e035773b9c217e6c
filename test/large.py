#!/usr/bin/env python3
"""Runs the built program on large inputs, with forms that Python's own encoders make."""
import base64
import html
import json
import os
import random
import string
import subprocess
import urllib.parse

COMMAND = [os.environ["PROGRAM"], "secrets", "--counts", "counts"]
NOISE = ["\n", "\r\n", "\x1b[01;31m\x1b[K", "\x1b(B\x1b[m"]
ENCODERS = [
    lambda secret: secret,
    lambda secret: json.dumps(secret)[1:-1],
    lambda secret: urllib.parse.quote(secret, safe=""),
    lambda secret: html.escape(secret).replace("&#x27;", "&#39;"),
    lambda secret: base64.b64encode(secret.encode()).decode(),
    lambda secret: base64.urlsafe_b64encode(secret.encode()).decode().rstrip("="),
]
rng = random.Random(1)


def new_secret(size):
    return "".join(rng.choices(string.ascii_letters + string.digits + " \"'\\&<>/?", k=size))


def interrupted(form):
    return form[0] + "".join(rng.choice(NOISE) + c if rng.random() < 0.1 else c for c in form[1:])


def write_secrets(secrets):
    with open("secrets", "w") as file:
        for i, secret in enumerate(secrets):
            print(f"S{i}:base64={base64.b64encode(secret.encode()).decode()}", file=file)


def test_many_secrets_and_a_huge_one(command):
    secrets = [new_secret(rng.randint(12, 48)) for _ in range(10_000)] + [new_secret(100_000)]
    write_secrets(secrets)
    filler = ".\n" + "[12:00:01] \x1b[32mCompiling\x1b[0m src/parser/tokens.c (42 of 97).\n" * 10 + ":"
    forms = [interrupted(encode(secret)) for secret in secrets for encode in ENCODERS]
    result = subprocess.run(command, input=filler.join(forms).encode(), capture_output=True, check=True)
    assert result.stdout == filler.join("***" for _ in forms).encode()
    assert open("counts").read() == "".join(f"S{i} {len(ENCODERS)}\n" for i in range(len(secrets)))


def test_a_key_of_many_lines(command):
    lines = [base64.b64encode(rng.randbytes(48)).decode() for _ in range(2_000)]
    key = "\n".join(lines)
    write_secrets([key + "\n"])
    log = "".join(f"#8 0.412 {line}\n" for line in lines) + f"<{key}>"
    result = subprocess.run(command, input=log.encode(), capture_output=True, check=True)
    assert result.stdout == b"#8 0.412 ***\n" * len(lines) + b"<***>"
    assert open("counts").read() == f"S0 {len(lines) + 1}\n"


def test_flood(command, opening, filler, closing, size=50_000_000):
    """Sends a long stretch that all lies inside one mask."""
    write_secrets(["mysecret", "aaaaaaaa"])
    log = b"<" + opening + filler * (size // len(filler)) + closing + b">"
    assert subprocess.run(command, input=log, capture_output=True, check=True).stdout == b"<***>"


for command in [COMMAND, COMMAND + ["--basic"]]:
    test_many_secrets_and_a_huge_one(command)
    test_a_key_of_many_lines(command)
    test_flood(command, b"mysec", b"\n", b"ret")
    test_flood(command, b"mysec", b"\x1b[0m", b"ret")
    test_flood(command, b"mysec\x1b[", b"1;", b"mret")
    test_flood(command, b"mysec\x1b[", b"1;\n", b"mret", size=5_000_000)
    test_flood(command, b"", b"a", b"")
