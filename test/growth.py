#!/usr/bin/env python3
"""Gives the program small inputs that could ask for far more work than their size."""
import os
import pathlib
import subprocess
import sys

sys.dont_write_bytecode = True
sys.path.insert(0, str(pathlib.Path(__file__).resolve().parent.parent / "demo"))
from draw_icons import save
from pixels import tree


def round_trip(folder, shapes):
    """This takes seconds if a link's work is the sum of its pictures' sizes, and not the product."""
    for width, height in shapes:
        rows = [[(7 * x // width, 7 * y // height, 0, 255) for x in range(width)] for y in range(height)]
        save(f"{folder}/{width}x{height}.png", rows)
    for arguments in (["pack", folder, "r", "--links", "99"], ["unpack", "r", f"{folder}.restored"]):
        subprocess.run([os.environ["PROGRAM"], *arguments], check=True, timeout=60)
    assert tree(f"{folder}.restored") == tree(folder)


round_trip("strips", [(400_000, 1), (1, 400_000)])

# Every pair is tried, so each side grows, shrinks or stays, by a little or a lot, beside the other.
sides = (1, 3, 401, 140_000)
round_trip("shapes", [(w, h) for w in sides for h in sides if w * h < 500_000])
