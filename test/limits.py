#!/usr/bin/env python3
"""Gives each command pictures that are at the limits on size, and over them."""
import os
import pathlib
import resource
import struct
import sys
import zlib

from forge import index, leb128, patch
from harness import contents, run
from pictures import chunk, pixels

TOO_LARGE = b"too large: the limits are 16,384 pixels a side, and 16,777,216 in all"


def forge(*pictures):
    """Writes the file "forged". Each picture has the checksum of a transparent one that's 10x10."""
    lines = [(name, width, height, False) for name, width, height, _ in pictures]
    bodies = [body for *_, body in pictures]
    records = b"".join(b"\0" + leb128(len(body)) + b"\x0c\x0d\x22\x46" for body in bodies)
    pathlib.Path("forged").write_bytes(index(lines, records) + b"".join(bodies))


def save_black(path, width, height):
    """It has one bit to a pixel, so even a huge one is quick to make."""
    header = struct.pack(">IIBBBBB", width, height, 1, 0, 0, 0, 0)
    stream, row = zlib.compressobj(), bytes(1 + (width + 7) // 8)
    data = b"".join(stream.compress(row) for _ in range(height)) + stream.flush()
    os.makedirs(os.path.dirname(path), exist_ok=True)
    pathlib.Path(path).write_bytes(
        b"\x89PNG\r\n\x1a\n" + chunk(b"IHDR", header) + chunk(b"IDAT", data) + chunk(b"IEND", b""))


def peak_megabytes():
    """The most memory that any command has taken so far."""
    unit = 1 if sys.platform == "darwin" else 1024
    return resource.getrusage(resource.RUSAGE_CHILDREN).ru_maxrss * unit / 1e6


def expect_refusal(*command):
    result = run(*command, exit_code=1)
    assert peak_megabytes() < 60, peak_megabytes()
    assert result.printed == (b"", b"ladder: forged: a picture in it is %s\n" % TOO_LARGE), result
    assert not os.path.exists("out")


def expect_refusals():
    expect_refusal("get", "forged", "a.png", "out")
    expect_refusal("unpack", "forged", "out")
    expect_refusal("list", "forged")
    expect_refusal("diff", "forged", "small", "out")
    expect_refusal("diff", "small", "forged", "out")

    # A patch may carry those pictures as a whole resource, or after its edits, which are none.
    old, new = contents("small"), contents("forged")
    for form in (b"\0", b"\1\0\2\3\0\0"):
        pathlib.Path("forged").write_bytes(patch(old, new, form + new))
        expect_refusal("apply", "small", "forged", "out")


save_black("icons/a.png", 10, 10)
run("pack", "icons", "small")
pathlib.Path("r").write_text("old")
for width, height in ((16_777_216, 1), (1, 16_385), (16_385, 1), (16_406, 1), (4097, 4096), (16_384, 16_384)):
    body = b"\xff" * (width * height // 16_384)
    forge(("a.png", width, height, body))
    expect_refusals()
    forge(("a.png", 10, 10, b""), ("other.png", width, height, body))
    expect_refusals()

    save_black("icons/a.png", width, height)
    assert run("pack", "icons", "r", exit_code=1).printed == (b"", b"ladder: a.png: the picture is %s\n" % TOO_LARGE)
    assert peak_megabytes() < 60 and pathlib.Path("r").read_text() == "old"

forge(("tall.png", 1, 16_384, b"\0"), ("wide.png", 16_384, 1, b"\0"))
assert run("list", "forged").printed == (b"""\
bytes     size  icon      predicted from
    7  1x16384  tall.png  -
    7  16384x1  wide.png  -
""", b"")

# The largest pictures come back, and a forged body for one is just damage.
for width, height in ((4096, 4096), (16_384, 1024)):
    save_black("icons/a.png", width, height)
    run("pack", "icons", "r")
    assert run("get", "r", "a.png", "a.png").printed == (b"", b"")
    assert pixels("a.png")[1] == (b"\0" + b"\0\0\0\xff" * width) * height
    assert run("diff", "small", "r", "up").stdout == b"changed a.png\n"
    assert run("apply", "small", "up", "patched").printed == (b"", b"")
    assert contents("patched") == contents("r")

    forge(("a.png", width, height, b"\xff" * 1024))
    result = run("get", "forged", "a.png", "out", exit_code=1)
    assert result.printed == (b"", b"ladder: a.png is damaged in the resource\n")
