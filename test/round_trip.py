#!/usr/bin/env python3
"""Packs and unpacks with the built program, and compares the pixels."""
import os

from harness import contents, run
from pictures import draw_demo, pixels, tree

draw_demo("icons", 16, 24, 32, 48, 64, 256)
run("pack", "icons", "icons.ladder")
run("unpack", "icons.ladder", "restored")
assert len(tree("icons")) == 108 and tree("restored") == tree("icons")

run("get", "icons.ladder", "dark/16/mail.png", "mail.png")
assert pixels("mail.png") == pixels("icons/dark/16/mail.png")

# The file doesn't depend on how the work is shared out.
run("pack", "icons", "again.ladder", STET_CORES="1")
assert contents("again.ladder") == contents("icons.ladder")

# A link that's planted in the folder doesn't lead a write out of it.
os.makedirs("planted")
os.makedirs("outside")
os.symlink("../outside", "planted/dark")
run("unpack", "icons.ladder", "planted", exit_code=2)
assert os.listdir("outside") == []
