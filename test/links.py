#!/usr/bin/env python3
"""Unpacks over random folders in which icons' names are links, on a real file system."""
import os
import pathlib
import random
import shutil

from harness import contents, run, snapshot
from pictures import save

ICONS = ["a.png", "b.png", "d/c.png", "d/e/\udcfe.png"]
HARMLESS = [f"out/{name}" for name in ICONS] + [
    "out", "out/d", "out/notes", "out/missing", "out/notes/below", "away", "away/x.png", "away/missing", "away/to_x",
    "away/to_self", "away/r_copy", "away/pipe", "away/" + "x" * 300, "/dev/null", "/dev/stdout",
]
TO_RESOURCE = ["r", "away/to_r", "away/r_hard", "out/to_r"]


def link(rng, target, path):
    os.symlink(rng.choice([os.path.abspath(target), os.path.relpath(target, os.path.dirname(path))]), path)


def install(rng):
    shutil.rmtree("out")
    os.makedirs("out/d/e")
    pathlib.Path("out/notes").write_text("kept")
    os.symlink("../r", "out/to_r")
    for name in ICONS:
        kind = rng.choice(["link", "link", "link", "hard link", "nothing"])
        if kind == "link":
            link(rng, rng.choice(HARMLESS), f"out/{name}")
        elif kind == "hard link":
            os.link("away/x.png", f"out/{name}")


def unpack(rng, exit_code):
    """Whatever else happens, nothing outside the folder changes."""
    before = snapshot("away"), snapshot("fresh"), contents("r")
    result = run("unpack", "r", "out", *rng.choice([[], ["--prune"]]), exit_code=exit_code, timeout=60)
    assert (snapshot("away"), snapshot("fresh"), contents("r")) == before
    return result


for number, name in enumerate(ICONS):
    save(f"icons/{name}", [[(number, 0, 0, 255)]])
run("pack", "icons", "r")
run("unpack", "r", "fresh")

save("away/x.png", [[(9, 9, 9, 255)]])
os.chmod("away/x.png", 0o600)
shutil.copy("r", "away/r_copy")
os.link("r", "away/r_hard")
os.mkfifo("away/pipe")
for name, target in [("to_x", "x.png"), ("to_self", "to_self"), ("to_r", "../r")]:
    os.symlink(target, f"away/{name}")
os.mkdir("out")

for seed in range(100):
    print("seed", seed)
    rng = random.Random(seed)
    install(rng)
    links = [name for name in ICONS if os.path.islink(f"out/{name}")]
    assert unpack(rng, 0).printed == (b"", b""), seed
    assert snapshot("out") == {**snapshot("fresh"), "notes": b"kept", "to_r": "../r"}, seed
    assert all(os.stat(f"out/{name}").st_mode == os.stat(f"fresh/{name}").st_mode for name in links), seed

    # A link that leads to the resource is refused, and stays.
    install(rng)
    path = pathlib.Path("out", rng.choice(ICONS))
    path.unlink(missing_ok=True)
    link(rng, rng.choice(TO_RESOURCE), path)
    assert unpack(rng, 2).printed == (b"", b"ladder: r is an input, so it can't be written to\n"), seed
    assert path.is_symlink(), seed

    # So is one that stands where an icon's folder should be.
    install(rng)
    folder = rng.choice(["out/d", "out/d/e"])
    shutil.rmtree(folder)
    link(rng, rng.choice(["away", "fresh/d", "out", "away/missing"]), folder)
    assert unpack(rng, 2).stdout == b"" and os.path.islink(folder), seed
