#!/usr/bin/env python3
"""Round-trips thousands of small icons, a ladder whose top is 1024 pixels wide, and large files."""
import random

from harness import run
from pictures import pixels, save, tree


def disc(size, number):
    def pixel(x, y):
        outside = (16 * x / size - number % 13) ** 2 + (16 * y / size - number % 11) ** 2 - number % 97
        return (number % 251, 255 * y // size, 90, int(min(max(-outside * size, 0), 255)))
    return [[pixel(x, y) for x in range(size)] for y in range(size)]


for number in range(3000):
    save(f"icons/{number % 30}/{number}.png", disc(16, number))
for size in (1024, 256, 48):
    save(f"icons/ladder/{size}.png", disc(size, 150))

run("pack", "icons", "icons.ladder")
run("unpack", "icons.ladder", "restored")
assert len(tree("icons")) == 3003 and tree("restored") == tree("icons")

# Noise doesn't shrink, so the resource and the PNG file are both over a megabyte.
rng = random.Random(1)
save("noise/a.png", [[tuple(rng.randbytes(4)) for _ in range(600)] for _ in range(600)])
run("pack", "noise", "noise.ladder")
run("get", "noise.ladder", "a.png", "a.png")
assert pixels("a.png") == pixels("noise/a.png")
