#!/usr/bin/env python3
"""Packs and unpacks with the built program, and compares the pixels."""
import os
import pathlib
import subprocess
import sys

sys.dont_write_bytecode = True
from pixels import pixels, tree

PROGRAM = os.environ["PROGRAM"]
DRAW = pathlib.Path(__file__).resolve().parent.parent / "demo" / "draw_icons.py"


def run(*arguments, **settings):
    subprocess.run([PROGRAM, *arguments], check=True, env={**os.environ, **settings})


subprocess.run([sys.executable, DRAW, "icons", "16", "24", "32", "48", "64", "256"], check=True)
run("pack", "icons", "icons.ladder")
run("unpack", "icons.ladder", "restored")
assert len(tree("icons")) == 108 and tree("restored") == tree("icons")

run("get", "icons.ladder", "dark/16/mail.png", "mail.png")
assert pixels(pathlib.Path("mail.png")) == pixels(pathlib.Path("icons/dark/16/mail.png"))

# The file doesn't depend on how the work is shared out.
run("pack", "icons", "again.ladder", STET_CORES="1")
assert pathlib.Path("again.ladder").read_bytes() == pathlib.Path("icons.ladder").read_bytes()

# A link that's planted in the folder doesn't lead a write out of it.
os.makedirs("planted")
os.makedirs("outside")
os.symlink("../outside", "planted/dark")
assert subprocess.run([PROGRAM, "unpack", "icons.ladder", "planted"]).returncode == 2
assert os.listdir("outside") == []
