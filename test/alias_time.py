#!/usr/bin/env python3
"""Times `pack` on large icons, without aliases and with 40 beside each."""
import os
import pathlib
import random
import shutil
import sys

sys.dont_write_bytecode = True
from releases import run, save


def draw(number):
    """A shaded disc with a little grain, which is about as much work to code as one of Adwaita's."""
    rng = random.Random(number)
    return [[(x // 2 + rng.randrange(3), y // 2 + 10 * number, (x + y) // 4, 255)
             if (x - 128) ** 2 + (y - 128) ** 2 < (60 + number) ** 2 else (0, 0, 0, 0)
             for x in range(256)] for y in range(256)]


def pack_time(folder, *options):
    """It's the processor's time, which other scripts that run meanwhile hardly change."""
    start = os.times()
    run("pack", folder, f"{folder}.ladder", *options)
    end = os.times()
    return end.children_user + end.children_system - start.children_user - start.children_system


def with_aliases(folder, make):
    shutil.copytree("icons", folder)
    for path in list(pathlib.Path(folder).iterdir()):
        for number in range(1, 41):
            make(path, path.with_name(f"{path.stem}-{number}.png"), number)
    return folder


for number in range(12):
    save(f"icons/{number}.png", draw(number))

taken, usual = pack_time(with_aliases("links", lambda path, alias, _: alias.symlink_to(path.name))), pack_time("icons")
assert taken <= 6 * usual, f"links took {taken:.2f} s, and no aliases {usual:.2f} s"
