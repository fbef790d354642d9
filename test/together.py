#!/usr/bin/env python3
"""Unpacks one resource into one folder from several runs at once, on a real file system.

There a file that's replaced gives its inode to the next, which mustn't look like one file for two icons.
"""
from harness import run, start
from pictures import save, tree

for number in range(200):
    save(f"icons/{number}.png", [[(number, 0, 0, 255)]])
run("pack", "icons", "r")

for _ in range(10):
    runs = [start("unpack", "r", "out") for _ in range(4)]
    assert [each.wait() for each in runs] == [0] * 4
    assert tree("out") == tree("icons")
