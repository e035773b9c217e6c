#!/usr/bin/env python3
"""Runs the built program on large inputs, with forms that Python's own encoders make."""
import base64
import html
import json
import os
import random
import string
import subprocess
import urllib.parse

from noise import NOISE, mask_of

COMMAND = [os.environ["PROGRAM"], "secrets", "--counts", "counts"]
rng = random.Random(1)


def in_percent(text):
    return urllib.parse.quote(text, safe="")


def in_base64(text):
    return base64.b64encode(text.encode()).decode()


ENCODERS = [
    lambda secret: secret,
    lambda secret: json.dumps(secret)[1:-1],
    in_percent,
    lambda secret: html.escape(secret).replace("&#x27;", "&#39;"),
    in_base64,
    lambda secret: base64.urlsafe_b64encode(secret.encode()).decode().rstrip("="),
]


def new_secret(size):
    return "".join(rng.choices(string.ascii_letters + string.digits + " \"'\\&<>/?", k=size))


def interrupted(form):
    first, *rest = [char.encode() for char in form]
    return first + b"".join(rng.choice(NOISE) + char if rng.random() < 0.1 else char for char in rest)


def write_secrets(secrets):
    with open("secrets", "w") as file:
        for i, secret in enumerate(secrets):
            print(f"S{i}:base64={in_base64(secret)}", file=file)


def test_many_secrets_and_a_huge_one(command):
    secrets = [new_secret(rng.randint(12, 48)) for _ in range(10_000)] + [new_secret(100_000)]
    write_secrets(secrets)
    filler = b".\n" + b"[12:00:01] \x1b[32mCompiling\x1b[0m src/parser/tokens.c (42 of 97).\n" * 10 + b":"
    forms = [interrupted(encode(secret)) for secret in secrets for encode in ENCODERS]
    result = subprocess.run(command, input=filler.join(forms), capture_output=True, check=True)
    assert result.stdout == filler.join(mask_of(form) for form in forms)
    assert open("counts").read() == "".join(f"S{i} {len(ENCODERS)}\n" for i in range(len(secrets)))


def test_a_key_of_many_lines(command):
    lines = [base64.b64encode(rng.randbytes(48)).decode() for _ in range(2_000)]
    key = "\n".join(lines)
    write_secrets([key + "\n"])
    log = "".join(f"#8 0.412 {line}\n" for line in lines) + f"<{key}>"
    result = subprocess.run(command, input=log.encode(), capture_output=True, check=True)
    assert result.stdout == b"#8 0.412 ***\n" * len(lines) + b"<***>"
    assert open("counts").read() == f"S0 {len(lines) + 1}\n"


def test_the_largest_value_with_every_form():
    secret = "\n".join(new_secret(40) for _ in range(200))[:8192]
    write_secrets([secret])
    texts = [secret, secret.split("\n")[100].strip()]
    forms = [outer(inner(text)) for text in texts for inner in ENCODERS for outer in [in_percent, in_base64]]
    forms = [interrupted(form) for form in forms]
    result = subprocess.run(COMMAND, input=b" | ".join(forms), capture_output=True, check=True)
    assert (result.stdout, result.stderr) == (b" | ".join(map(mask_of, forms)), b"")
    assert open("counts").read() == f"S0 {len(forms)}\n"


def test_an_ordinary_list_starts_within_two_seconds():
    characters = string.ascii_letters + string.digits + string.punctuation
    key = "".join(base64.b64encode(rng.randbytes(48)).decode() + "\n" for _ in range(48))
    write_secrets(["".join(rng.choices(characters, k=32)) for _ in range(200)] + [key])

    # This takes the processor's time, which the scripts that run beside it don't add to.
    process = subprocess.Popen(COMMAND, stdin=subprocess.DEVNULL)
    _, status, usage = os.wait4(process.pid, 0)
    assert status == 0 and usage.ru_utime + usage.ru_stime < 2, usage


test_the_largest_value_with_every_form()
test_an_ordinary_list_starts_within_two_seconds()
for command in [COMMAND, COMMAND + ["--basic"]]:
    test_many_secrets_and_a_huge_one(command)
    test_a_key_of_many_lines(command)
