#!/usr/bin/env python3
"""Patches and prunes releases of GNOME's Adwaita: PROGRAM=./ladder slow/adwaita.py THEME_FOLDER"""
import os
import pathlib
import shutil
import sys
import tempfile

sys.dont_write_bytecode = True
sys.path.insert(0, str(pathlib.Path(__file__).resolve().parent.parent / "test"))
from releases import contents, invert_middle_pixel, names_in, run


def change_pixels():
    for name in names_in("icons", "512x512/*/*"):
        invert_middle_pixel(f"icons/{name}")


def check(title, max_size, change):
    run("unpack", "old", "icons")
    change()
    run("pack", "icons", "new")
    names = names_in("icons", "**/*.png")
    shutil.rmtree("icons")
    lines, diff_time = run("diff", "old", "new", "patch")
    _, apply_time = run("apply", "old", "patch", "out")
    size = os.path.getsize("patch")
    print(f"{title}: {size:,} bytes, diff {diff_time:.1f} s, apply {apply_time:.1f} s, pack {pack_time:.1f} s")
    assert contents("out") == contents("new") and size <= max_size and apply_time < pack_time

    run("unpack", "old", "mine")
    removed, prune_time = run("unpack", "out", "mine", "--prune")
    print(f"  --prune removed {len(removed):,} files and left {len(names):,}, in {prune_time:.1f} s")
    assert removed == [line for line in lines if line.startswith("removed ")]
    assert names_in("mine", "**/*.png") == names
    shutil.rmtree("mine")


os.environ["PROGRAM"], theme = os.path.abspath(os.environ["PROGRAM"]), os.path.abspath(sys.argv[1])
with tempfile.TemporaryDirectory() as folder:
    os.chdir(folder)
    _, pack_time = run("pack", theme, "old")
    check("no change", 200, lambda: None)
    check("one pixel of each icon in 512x512", 4000, change_pixels)
    check("512x512 removed", 1500, lambda: shutil.rmtree("icons/512x512"))
    check("48x48 renamed", 20_000, lambda: os.rename("icons/48x48", "icons/48"))
