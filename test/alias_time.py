#!/usr/bin/env python3
"""Times `pack` on large icons, without aliases and with 40 of each kind beside each."""
import hashlib
import pathlib
import random
import shutil

from harness import contents, run
from pictures import chunk, save


def draw(number):
    """A shaded disc with a little grain, which is about as much work to code as one of Adwaita's."""
    rng = random.Random(number)
    return [[(x // 2 + rng.randrange(3), y // 2 + 10 * number, (x + y) // 4, 255)
             if (x - 128) ** 2 + (y - 128) ** 2 < (60 + number) ** 2 else (0, 0, 0, 0)
             for x in range(256)] for y in range(256)]


def pack_time(folder, *options):
    result = run("pack", folder, f"{folder}.ladder", *options)
    return result.user_seconds + result.system_seconds


def with_aliases(folder, make):
    shutil.copytree("icons", folder)
    for path in list(pathlib.Path(folder).iterdir()):
        for number in range(1, 41):
            make(path, path.with_name(f"{path.stem}-{number}.png"), number)
    return folder


def link(path, alias, _number):
    alias.symlink_to(path.name)


def copy(path, alias, _number):
    shutil.copy(path, alias)


def save_again(path, alias, number):
    """It has the same pixels, in a file with a comment of its own."""
    alias.write_bytes(contents(path)[:-12] + chunk(b"tEXt", b"Comment\0%d" % number) + contents(path)[-12:])


for number in range(12):
    save(f"icons/{number}.png", draw(number))

folders = [with_aliases(make.__name__, make) for make in (link, copy, save_again)]

# The digests are of what was packed when every alias was still coded by itself.
for links, digest in [("8", "9f2ae91108e37c14"), ("3", "17ec7436a0d9f1e4"), ("0", "da70f0b343d90cf2")]:
    usual = pack_time("icons", "--links", links)
    for folder in folders:
        taken = pack_time(folder, "--links", links)
        assert hashlib.sha256(contents(f"{folder}.ladder")).hexdigest().startswith(digest), (folder, links)

        # Files that differ have to be read, and with few links that's most of the work.
        if folder != "save_again" or links == "8":
            assert taken <= 6 * usual, f"{folder} took {taken:.2f} s with {links} links, and no aliases {usual:.2f} s"
