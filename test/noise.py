"""What the scripts interrupt a form with, and what they then expect in its place."""
import re

NOISE = [b"\n", b"\r\n", b"\x1b[01;31m\x1b[K", b"\x1b(B\x1b[m"]


def mask_of(text):
    """Returns the mask, followed by the color settings in the text that it covers."""
    return b"***" + b"".join(re.findall(rb"\x1b\[[0-?]*m", text.translate(None, b"\r\n\x0f")))
