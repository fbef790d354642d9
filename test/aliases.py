#!/usr/bin/env python3
"""Packs the demo with eight copies beside each of its files."""
import os
import pathlib
import shutil
import subprocess
import sys

sys.dont_write_bytecode = True
from pixels import tree

DRAW = pathlib.Path(__file__).resolve().parent.parent / "demo" / "draw_icons.py"

subprocess.run([sys.executable, DRAW, "icons"], check=True)
for path in list(pathlib.Path("icons").rglob("*.png")):
    for number in range(1, 9):
        shutil.copy(path, path.with_name(f"{path.stem}-{number}.png"))

subprocess.run([os.environ["PROGRAM"], "pack", "icons", "r"], check=True)
subprocess.run([os.environ["PROGRAM"], "unpack", "r", "restored"], check=True)
assert len(tree("icons")) == 972 and tree("restored") == tree("icons")
assert os.path.getsize("r") <= 20_500, os.path.getsize("r")
