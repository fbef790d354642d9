#!/usr/bin/env python3
"""Unpacks files that version 1 wrote. src/version_1.tests says what to do if this fails."""
import hashlib
import pathlib
import re
import zlib

from forge import NUMBER, index, number_of
from harness import contents, run
from pictures import tree

KEPT = pathlib.Path(__file__).resolve().parent / "version_1"


def with_png_names(file):
    """Returns the same shapes, records and bodies, under names that the commands accept."""
    size = re.match(b"ICLD\1(%s)" % NUMBER, file)
    end = size.end() + number_of(size[1])
    catalog = zlib.decompress(file[size.end():end], -15)
    shapes = re.findall(b"(?s).[^\0]*\0(%s)(%s)(.)" % (NUMBER, NUMBER), catalog)
    records = re.match(b"(?s)(%s%s....){%d}" % (NUMBER, NUMBER, len(shapes)), file[end:])[0]
    lines = [(f"{at:02}.png", *map(number_of, shape)) for at, shape in enumerate(shapes)]
    return index(lines, records) + file[end + len(records) + 4:]


pathlib.Path("links.ladder").write_bytes(with_png_names(contents(KEPT / "links.ladder")))

# An unoptimized build wrote the first two, so the two builds have to agree on every float.
for file in (KEPT / "small.ladder", pathlib.Path("links.ladder"), KEPT / "demo.ladder"):
    run("unpack", file, file.stem)
assert len(tree("links")) == 28

# `pack` wrote this one, from the demo at 16, 22, 24, 32, 48, 64, 128 and 256 pixels. The digest was
# taken from the files that it was given.
icons, digest = tree("demo"), hashlib.sha256()
for path, (header, rows) in sorted(icons.items()):
    digest.update(bytes(path) + header + rows)
assert len(icons) == 144
assert digest.hexdigest() == "c61b8be1971b95876b44286c5ecb519b8b0b156d59719b8c33e4f7bfaf05c832"

# It has no copies, so counting those as one changes none of its links.
run("pack", "demo", "again.ladder")
assert contents("again.ladder") == contents(KEPT / "demo.ladder")
