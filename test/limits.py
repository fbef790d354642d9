#!/usr/bin/env python3
"""Gives each command pictures that are over the limits on size."""
import os
import pathlib
import resource
import subprocess
import sys

sys.dont_write_bytecode = True
from forge import index, leb128

TOO_LARGE = "too large: the limits are 16,384 pixels a side, and 16,777,216 in all"


def run(*arguments):
    result = subprocess.run([os.environ["PROGRAM"], *arguments], capture_output=True, text=True)
    return result.returncode, result.stdout, result.stderr


def forge(*pictures):
    """Writes the file "forged". Each picture has the checksum of a transparent one that's 10x10."""
    lines = [(name, width, height, False) for name, width, height, _ in pictures]
    bodies = [body for *_, body in pictures]
    records = b"".join(b"\0" + leb128(len(body)) + b"\x0c\x0d\x22\x46" for body in bodies)
    pathlib.Path("forged").write_bytes(index(lines, records) + b"".join(bodies))


def peak_megabytes():
    """The most memory that any command has taken so far."""
    unit = 1 if sys.platform == "darwin" else 1024
    return resource.getrusage(resource.RUSAGE_CHILDREN).ru_maxrss * unit / 1e6


forge(("a.png", 16_777_216, 1, b"\xff" * 1024))
result = run("get", "forged", "a.png", "out")
assert peak_megabytes() < 60, peak_megabytes()
assert result == (1, "", f"ladder: forged: a picture in it is {TOO_LARGE}\n"), result
