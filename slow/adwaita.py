#!/usr/bin/env python3
"""Patches and prunes releases of GNOME's Adwaita: PROGRAM=./ladder slow/adwaita.py THEME_FOLDER"""
import os
import pathlib
import shutil
import sys
import tempfile

sys.path.insert(0, str(pathlib.Path(__file__).resolve().parent.parent / "test"))
from harness import contents, names_in, run
from pictures import invert_middle_pixel


def change_pixels():
    for name in names_in("icons", "512x512/*/*"):
        invert_middle_pixel(f"icons/{name}")


def check(title, max_size, change):
    run("unpack", "old", "icons")
    change()
    run("pack", "icons", "new")
    names = names_in("icons", "**/*.png")
    shutil.rmtree("icons")
    diff = run("diff", "old", "new", "patch")
    apply_time = run("apply", "old", "patch", "out").seconds
    size = os.path.getsize("patch")
    print(f"{title}: {size:,} bytes, diff {diff.seconds:.1f} s, apply {apply_time:.1f} s, pack {pack_time:.1f} s")
    assert contents("out") == contents("new") and size <= max_size and apply_time < pack_time

    run("unpack", "old", "mine")
    prune = run("unpack", "out", "mine", "--prune")
    print(f"  --prune removed {len(prune.lines):,} files and left {len(names):,}, in {prune.seconds:.1f} s")
    assert prune.lines == [line for line in diff.lines if line.startswith("removed ")]
    assert names_in("mine", "**/*.png") == names
    shutil.rmtree("mine")


theme = os.path.abspath(sys.argv[1])
with tempfile.TemporaryDirectory() as folder:
    os.chdir(folder)
    pack_time = run("pack", theme, "old").seconds
    check("no change", 200, lambda: None)
    check("one pixel of each icon in 512x512", 4000, change_pixels)
    check("512x512 removed", 1500, lambda: shutil.rmtree("icons/512x512"))
    check("48x48 renamed", 20_000, lambda: os.rename("icons/48x48", "icons/48"))
