#!/usr/bin/env python3
"""Takes the demo through a chain of releases. Each patch is applied to what the last one gave."""
import os
import shutil

from harness import contents, names_in, run
from pictures import draw_demo, invert_middle_pixel


def release(max_size, *options, **changes):
    run("pack", "icons", "new", *options)
    lines = sorted((name, f"{kind} {name}") for kind, names in changes.items() for name in names)
    assert run("diff", "old", "new", "patch").lines == [line for _, line in lines]
    assert os.path.getsize("patch") <= max_size, os.path.getsize("patch")

    # The patch doesn't depend on how the work is shared out.
    run("diff", "old", "new", "again", STET_CORES="1")
    assert contents("again") == contents("patch")

    assert run("apply", "old", "patch", "out").lines == [] and contents("out") == contents("new")
    os.replace("out", "old")

    # A user who unpacks each release over the last has just its files and folders.
    assert run("unpack", "old", "mine", "--prune").lines == [line for _, line in lines if line.startswith("removed ")]
    assert names_in("mine", "**/*") == names_in("icons", "**/*")


draw_demo("icons")
run("pack", "icons", "old")
release(200)

largest = names_in("icons", "*/128/*")
for name in largest:
    invert_middle_pixel(f"icons/{name}")
release(1000, changed=largest)

renamed = names_in("icons", "dark/*/*")
os.rename("icons/dark", "icons/night")
release(1000, removed=renamed, added=names_in("icons", "night/*/*"))

for theme in os.listdir("icons"):
    shutil.rmtree(f"icons/{theme}/128")
release(400, removed=[name.replace("dark", "night") for name in largest])

release(500, "--links", "0")
release(500, "--links", "2")
