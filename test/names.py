#!/usr/bin/env python3
"""Tries links and odd names, on a real file system."""
import os
import pathlib
import subprocess
import sys

sys.dont_write_bytecode = True
sys.path.insert(0, str(pathlib.Path(__file__).resolve().parent.parent / "demo"))
from draw_icons import save
from pixels import tree


def exit_code(*arguments):
    return subprocess.run([os.environ["PROGRAM"], *arguments]).returncode


# Every name comes back byte for byte, even two that differ only where they aren't UTF-8.
names = [b"a", b"a\xfe", b"a\xff", b"", b".", b"a\\b", b"a\nb", b"a/b", b"a-b", b"..a/ b", b"a" * 251]
for number, name in enumerate(names):
    save(b"icons/" + name + b".png", [[(number, 0, 0, 255)]])

# A link to a PNG file is packed as a copy, and one to a folder is skipped.
os.symlink("a.png", "icons/copy.png")
originals = tree("icons")
os.symlink("a", "icons/folder")
assert exit_code("pack", "icons", "r") == 0 and exit_code("unpack", "r", "restored") == 0
assert len(originals) == len(names) + 1 and tree("restored") == originals
os.remove("icons/folder")

# No input is overwritten under another name.
resource = pathlib.Path("r").read_bytes()
for folder, link in (("hard", os.link), ("soft", os.symlink)):
    os.mkdir(folder)
    link(os.path.abspath("r"), f"{folder}/a.png")
    link(os.path.abspath("icons/a.png"), f"{folder}/input")
    assert exit_code("pack", "icons", f"{folder}/input") == 2
    assert exit_code("get", "r", "a.png", f"{folder}/a.png") == 2
    assert exit_code("unpack", "r", folder) == 2
    assert pathlib.Path("r").read_bytes() == resource and tree("icons") == originals

assert exit_code("diff", "r", "r", "patch") == 0
patch = pathlib.Path("patch").read_bytes()
for folder, link in (("hard", os.link), ("soft", os.symlink)):
    link(os.path.abspath("patch"), f"{folder}/patch")
    assert exit_code("diff", "r", "r", f"{folder}/a.png") == 2
    assert exit_code("apply", "r", "patch", f"{folder}/a.png") == 2
    assert exit_code("apply", "r", "patch", f"{folder}/patch") == 2
    assert pathlib.Path("r").read_bytes() == resource and pathlib.Path("patch").read_bytes() == patch

# A link that leads out of the folder is an error, which leaves the old resource.
os.symlink("../restored/a.png", "icons/outside.png")
assert exit_code("pack", "icons", "r") == 2 and pathlib.Path("r").read_bytes() == resource
