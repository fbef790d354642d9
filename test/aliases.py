#!/usr/bin/env python3
"""Packs the demo with eight copies beside each of its files."""
import os
import pathlib
import shutil

from harness import run
from pictures import draw_demo, tree

draw_demo("icons")
for path in list(pathlib.Path("icons").rglob("*.png")):
    for number in range(1, 9):
        shutil.copy(path, path.with_name(f"{path.stem}-{number}.png"))

run("pack", "icons", "r")
run("unpack", "r", "restored")
assert len(tree("icons")) == 972 and tree("restored") == tree("icons")
assert os.path.getsize("r") <= 20_500, os.path.getsize("r")
