#!/usr/bin/env python3
"""Checks the built program against other people's encoders, for every form and every byte."""
import base64
import contextlib
import csv
import html
import io
import itertools
import json
import os
import re
import shlex
import string
import subprocess
import urllib.parse
import xml.sax.saxutils

from noise import NOISE, mask_of

# Each has one byte to try, at a place that varies, and all the quotes so that its forms differ.
SECRETS = [b"k%03d" % byte + b"x" * (byte % 5) + bytes([byte]) + b"'\"\\&z" for byte in range(256)]
SECRETS += [b"all" + bytes(range(256)) + b"z"]
SECRETS += ["pässwörd-密码".encode(), b"q''\"\"\\\\q", b"\xfb\xef\xbe\xff\xff\xff\xfb\xef\xbe"]

# Each punctuation mark comes first, but for the * that would change the mask.
SECRETS += [f"{mark}k9!v'Q=~2/x".encode() for mark in string.punctuation.replace("*", "")]

# Text with each character up to U+00FF, and with those where UTF-8 or UTF-16 changes its length.
CODES = [*range(0x80, 0x100), 0x7FF, 0x800, 0xD7FF, 0xE000, 0xFFFF, 0x10000, 0x1F511, 0x10FFFF]
SECRETS += [f"k{chr(code)}\b\f\x7f\\b\"z".encode() for code in CODES]


def on_text(encode):
    return lambda secret: encode(secret.decode("latin-1")).encode("latin-1")


def backslash(text):
    # The Backslash form has \u0008 and \u000c, where Python writes \b and \f.
    spelled_out = {r"\b": r"\u0008", r"\f": r"\u000c"}
    quoted = json.dumps(text, ensure_ascii=False)[1:-1]
    return re.sub(r"\\.", lambda escape: spelled_out.get(escape[0], escape[0]), quoted)


def shell_quote(text):
    form = text.replace("'", "'\\''")
    assert shlex.split(f"'{form}'") == [text]
    return form


def doubled(quote):
    def encode(text):
        row = io.StringIO()
        csv.writer(row, quotechar=quote, quoting=csv.QUOTE_ALL, lineterminator="").writerow([text])
        return row.getvalue()[1:-1]

    return encode


ESCAPINGS = [
    lambda secret: secret,
    on_text(backslash),
    on_text(lambda text: json.dumps(text, ensure_ascii=False)[1:-1]),
    lambda secret: urllib.parse.quote_from_bytes(secret, safe="").encode(),
    on_text(lambda text: html.escape(text).replace("&#x27;", "&#39;")),
    on_text(shell_quote),
    on_text(doubled('"')),
    on_text(doubled("'")),
]

OTHER_SPELLINGS = [
    lambda secret: urllib.parse.quote(secret).encode(),
    lambda secret: urllib.parse.quote_plus(secret).encode(),
    lambda secret: urllib.parse.quote(secret, safe="!*'()").encode(),
    lambda secret: urllib.parse.quote(secret, safe="$&+,;=").encode(),
    on_text(html.escape),
    on_text(xml.sax.saxutils.escape),
    on_text(lambda text: shlex.quote(text)[1:-1]),
]

SECOND_LAYER = [
    on_text(lambda text: json.dumps(text, ensure_ascii=False)[1:-1]),
    on_text(lambda text: json.dumps(text, ensure_ascii=False)[1:-1].replace("/", "\\/")),
    lambda text: urllib.parse.quote_from_bytes(text, safe="").encode(),
    lambda text: urllib.parse.quote_from_bytes(text).encode(),
    on_text(shell_quote),
    base64.b64encode,
    base64.urlsafe_b64encode,
]


def bash_spellings(secret):
    # Bash spells other bytes in the style of $'\n', which isn't a listed form.
    if not re.fullmatch(rb"[ -~]+", secret):
        return []

    # How it spells a byte may depend on what comes before it in the word.
    leads = [b"", b"-p", b"--password=", b"user:", b"dir/"]
    command = ["bash", "-c", r'V=$1; printf "%q\n" "$@"; declare -p V', "bash"]
    command += [lead + secret for lead in leads]
    *words, declaration = subprocess.check_output(command).splitlines()
    words = [word.removeprefix(lead) for word, lead in zip(words, leads, strict=True)]
    return words + [declaration.removeprefix(b'declare -- V="')[:-1]]


def cases(secret, is_basic):
    """Yields what comes before the mask, what it has to hide, and what comes after it."""
    for escape in ESCAPINGS:
        yield b"", escape(secret), b""

    with contextlib.suppress(UnicodeDecodeError):
        yield b"", json.dumps(secret.decode())[1:-1].encode(), b""

    if not is_basic:
        spelled = [spell(secret) for spell in OTHER_SPELLINGS] + bash_spellings(secret)
        for form in spelled + [secret.hex().encode(), base64.b16encode(secret)]:
            yield b"", form, b""

        spelled += [encode(secret) for encode in ESCAPINGS + [base64.b64encode, base64.urlsafe_b64encode]]
        for text, encode in itertools.product(sorted(set(spelled)), SECOND_LAYER):
            yield b"", encode(text), b""

    for encode in [base64.b64encode, base64.urlsafe_b64encode]:
        for lead in [b"", b"u", b"u:", b"us:"]:
            # A digit is the secret's own if it stays the same when the neighbors' bits are flipped.
            digits = encode(lead + secret + b"\xff\xff\xff")
            flipped = encode(bytes(byte ^ 0xFF for byte in lead) + secret + b"\0\0\0")
            own = [i for i in range(len(digits)) if digits[i] == flipped[i] != ord("=")]
            first, end = own[0], own[-1] + 1
            yield digits[:first], digits[first:end], digits[end:]

            for ending in [encode(lead + secret), encode(lead + secret).rstrip(b"=")]:
                yield ending[:first], ending[first:], b""


def interrupted(form):
    return b"".join(NOISE[i % len(NOISE)] * (i > 0) + bytes([byte]) for i, byte in enumerate(form))


for secret, is_basic in itertools.product(SECRETS, [False, True]):
    with open("secrets", "wb") as file:
        file.write(b"S:base64=" + base64.b64encode(secret))

    log, expected = [], []
    for before, form, after in cases(secret, is_basic):
        log += [before + form + after, before + interrupted(form) + after]
        expected += [before + mask_of(form) + after, before + mask_of(interrupted(form)) + after]

    command = [os.environ["PROGRAM"], "secrets"] + ["--basic"] * is_basic
    result = subprocess.run(command, input=b" | ".join(log), capture_output=True, check=True)
    assert result.stdout == b" | ".join(expected), (secret, result.stdout)
    assert result.stderr == b"S %d\n" % len(expected), (secret, result.stderr)
