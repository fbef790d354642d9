#!/usr/bin/env python3
"""Unpacks files that version 1 wrote. src/version_1.tests says what to do if this fails."""
import hashlib
import os
import pathlib
import subprocess
import sys

sys.dont_write_bytecode = True
from pixels import tree

KEPT = pathlib.Path(__file__).resolve().parent / "version_1"

# An unoptimized build wrote the first two, so the two builds have to agree on every float.
for name in ("small", "links", "demo"):
    subprocess.run([os.environ["PROGRAM"], "unpack", KEPT / f"{name}.ladder", name], check=True)

# `pack` wrote this one, from the demo at 16, 22, 24, 32, 48, 64, 128 and 256 pixels. The digest was
# taken from the files that it was given.
icons, digest = tree("demo"), hashlib.sha256()
for path, (header, rows) in sorted(icons.items()):
    digest.update(bytes(path) + header + rows)
assert len(icons) == 144
assert digest.hexdigest() == "c61b8be1971b95876b44286c5ecb519b8b0b156d59719b8c33e4f7bfaf05c832"
