#!/usr/bin/env python3
"""Packs and unpacks with the built program, and compares pixels by a PNG reader of its own."""
import os
import pathlib
import struct
import subprocess
import sys
import zlib

PROGRAM = os.environ["PROGRAM"]
DRAW = pathlib.Path(__file__).resolve().parent.parent / "demo" / "draw_icons.py"


def pixels(path):
    """Returns the header and the rows of a file whose rows aren't filtered."""
    data, at, compressed = path.read_bytes(), 8, b""
    while at < len(data):
        size, kind = struct.unpack_from(">I4s", data, at)
        body = data[at + 8:at + 8 + size]
        assert data[at + 8 + size:at + 12 + size] == struct.pack(">I", zlib.crc32(kind + body))
        compressed += body if kind == b"IDAT" else b""
        at += 12 + size
    return data[16:29], zlib.decompress(compressed)


def tree(folder):
    return {path.relative_to(folder): pixels(path) for path in pathlib.Path(folder).rglob("*.png")}


def run(*arguments, **settings):
    subprocess.run([PROGRAM, *arguments], check=True, env={**os.environ, **settings})


subprocess.run([sys.executable, DRAW, "icons", "16", "24", "32", "48", "64", "256"], check=True)
run("pack", "icons", "icons.ladder")
run("unpack", "icons.ladder", "restored")
assert len(tree("icons")) == 108 and tree("restored") == tree("icons")

run("get", "icons.ladder", "dark/16/mail.png", "mail.png")
assert pixels(pathlib.Path("mail.png")) == pixels(pathlib.Path("icons/dark/16/mail.png"))

# The file doesn't depend on how the work is shared out.
run("pack", "icons", "again.ladder", STET_CORES="1")
assert pathlib.Path("again.ladder").read_bytes() == pathlib.Path("icons.ladder").read_bytes()

# A link that's planted in the folder doesn't lead a write out of it.
os.makedirs("planted")
os.makedirs("outside")
os.symlink("../outside", "planted/dark")
assert subprocess.run([PROGRAM, "unpack", "icons.ladder", "planted"]).returncode == 2
assert os.listdir("outside") == []
