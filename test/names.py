#!/usr/bin/env python3
"""Tries links and odd names, on a real file system."""
import os

from harness import contents, run
from pictures import save, tree

# Every name comes back byte for byte, even two that differ only where they aren't UTF-8.
names = [b"a", b"a\xfe", b"a\xff", b"", b".", b"a\\b", b"a\nb", b"a/b", b"a-b", b"..a/ b", b"a" * 251]
for number, name in enumerate(names):
    save(b"icons/" + name + b".png", [[(number, 0, 0, 255)]])

# A link to a PNG file is packed as a copy, and one to a folder is skipped.
os.symlink("a.png", "icons/copy.png")
originals = tree("icons")
os.symlink("a", "icons/folder")
run("pack", "icons", "r")
run("unpack", "r", "restored")
assert len(originals) == len(names) + 1 and tree("restored") == originals
os.remove("icons/folder")

# No input is overwritten under another name.
resource = contents("r")
for folder, link in (("hard", os.link), ("soft", os.symlink)):
    os.mkdir(folder)
    link(os.path.abspath("r"), f"{folder}/a.png")
    link(os.path.abspath("icons/a.png"), f"{folder}/input")
    run("pack", "icons", f"{folder}/input", exit_code=2)
    run("get", "r", "a.png", f"{folder}/a.png", exit_code=2)
    run("unpack", "r", folder, exit_code=2)
    assert contents("r") == resource and tree("icons") == originals

run("diff", "r", "r", "patch")
patch = contents("patch")
for folder, link in (("hard", os.link), ("soft", os.symlink)):
    link(os.path.abspath("patch"), f"{folder}/patch")
    run("diff", "r", "r", f"{folder}/a.png", exit_code=2)
    run("apply", "r", "patch", f"{folder}/a.png", exit_code=2)
    run("apply", "r", "patch", f"{folder}/patch", exit_code=2)
    assert contents("r") == resource and contents("patch") == patch

# A link that leads out of the folder is an error, which leaves the old resource.
os.symlink("../restored/a.png", "icons/outside.png")
run("pack", "icons", "r", exit_code=2)
assert contents("r") == resource
