#!/usr/bin/env python3
"""Compares `unpack --prune` with a plain model, on random folders of a real file system."""
import os
import pathlib
import random
import shutil

from harness import contents, run, snapshot
from pictures import save

ICONS = ["a.png", "a/B.PNG", "d.png/a.png", "\udcfe.png"]
FOLDERS = ["a", "A", "a-b", ".hidden", "d.png"]
FILES = ["a.png", "A.png", "B.PNG", ".png", "\udcfe.png", "\udcff.png", "\U0001f600.png", "png", "a.png.bak"]


def shown(name):
    return os.fsencode(name).decode(errors="replace")


def sort_key(name):
    """A byte that isn't UTF-8 is ordered as a private-use character."""
    return name.translate({0xdc00 + byte: 0x10fe00 + byte for byte in range(128, 256)})


def should_go(name, before):
    if before[name] is not None:
        return name.lower().endswith(".png") and name not in ICONS
    inside = [other for other in before if os.path.dirname(other) == name]
    return bool(inside) and all(should_go(other, before) for other in inside)


def add_clutter(rng):
    folder = pathlib.Path("out", *rng.choices(FOLDERS, k=rng.randrange(4)))
    folder.mkdir(parents=True, exist_ok=True)
    path = folder / rng.choice(FILES)
    if os.path.lexists(path):
        return
    kind = rng.choice(["file", "link", "hard link", "nothing"])
    if kind == "file":
        path.write_text("old")
    elif kind == "link":
        path.symlink_to(os.path.relpath(rng.choice(["out/a.png", "icons/a.png", "icons", "r", "missing"]), folder))
    elif kind == "hard link":
        os.link("out/a.png", path)


for number, name in enumerate(ICONS):
    save(f"icons/{name}", [[(number, 0, 0, 255)]])
run("pack", "icons", "r")
outside = snapshot("icons"), contents("r")

for seed in range(20):
    run("unpack", "r", "out")
    rng = random.Random(seed)
    for _ in range(3 * seed):
        add_clutter(rng)

    before = snapshot("out")
    stale = sorted((name for name in before if before[name] is not None and should_go(name, before)), key=sort_key)
    assert run("unpack", "r", "out", "--prune").lines == [f"removed {shown(name)}" for name in stale], seed
    assert snapshot("out") == {name: before[name] for name in before if not should_go(name, before)}, seed
    assert (snapshot("icons"), contents("r")) == outside, seed
    shutil.rmtree("out")

# FOLDER itself may be a link, and a pipe is no PNG file.
save("real/old.png", [[(0, 0, 0, 255)]])
os.mkfifo("real/pipe.png")
os.symlink("real", "out")
assert run("unpack", "r", "out", "--prune").lines == ["removed old.png"] and os.path.exists("out/pipe.png")
