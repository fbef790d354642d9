#!/usr/bin/env python3
"""Round-trips thousands of small icons, a ladder whose top is 1024 pixels wide, and large files."""
import os
import pathlib
import random
import subprocess
import sys

sys.dont_write_bytecode = True
sys.path.insert(0, str(pathlib.Path(__file__).resolve().parent.parent / "demo"))
from draw_icons import save
from pixels import pixels, tree


def disc(size, number):
    def pixel(x, y):
        outside = (16 * x / size - number % 13) ** 2 + (16 * y / size - number % 11) ** 2 - number % 97
        return (number % 251, 255 * y // size, 90, int(min(max(-outside * size, 0), 255)))
    return [[pixel(x, y) for x in range(size)] for y in range(size)]


for number in range(3000):
    save(f"icons/{number % 30}/{number}.png", disc(16, number))
for size in (1024, 256, 48):
    save(f"icons/ladder/{size}.png", disc(size, 150))

subprocess.run([os.environ["PROGRAM"], "pack", "icons", "icons.ladder"], check=True)
subprocess.run([os.environ["PROGRAM"], "unpack", "icons.ladder", "restored"], check=True)
assert len(tree("icons")) == 3003 and tree("restored") == tree("icons")

# Noise doesn't shrink, so the resource and the PNG file are both over a megabyte.
rng = random.Random(1)
save("noise/a.png", [[tuple(rng.randbytes(4)) for _ in range(600)] for _ in range(600)])
subprocess.run([os.environ["PROGRAM"], "pack", "noise", "noise.ladder"], check=True)
subprocess.run([os.environ["PROGRAM"], "get", "noise.ladder", "a.png", "a.png"], check=True)
assert pixels(pathlib.Path("a.png")) == pixels(pathlib.Path("noise/a.png"))
