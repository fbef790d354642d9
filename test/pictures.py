"""Draws, reads and edits PNG files for the scripts. It shares nothing with the program's reader."""
import pathlib
import struct
import subprocess
import sys
import zlib

DEMO = pathlib.Path(__file__).resolve().parent.parent / "demo"
sys.path.append(str(DEMO))
from draw_icons import chunk, save  # The scripts get these two from here.


def draw_demo(folder, *sizes):
    subprocess.run([sys.executable, DEMO / "draw_icons.py", folder, *map(str, sizes)], check=True)


def pixels(path):
    """Returns the header and the rows of a file whose rows aren't filtered."""
    data, at, compressed = pathlib.Path(path).read_bytes(), 8, b""
    while at < len(data):
        size, kind = struct.unpack_from(">I4s", data, at)
        body = data[at + 8:at + 8 + size]
        assert data[at + 8 + size:at + 12 + size] == struct.pack(">I", zlib.crc32(kind + body))
        compressed += body if kind == b"IDAT" else b""
        at += 12 + size
    return data[16:29], zlib.decompress(compressed)


def tree(folder):
    return {path.relative_to(folder): pixels(path) for path in pathlib.Path(folder).rglob("*.png")}


def invert_middle_pixel(path):
    header, data = pixels(path)
    width, height = struct.unpack_from(">II", header)
    rows = [bytearray(data[at + 1:at + 1 + 4 * width]) for at in range(0, len(data), 1 + 4 * width)]
    for channel in range(4):
        rows[height // 2][width // 2 * 4 + channel] ^= 255
    save(path, [[row[at:at + 4] for at in range(0, len(row), 4)] for row in rows])
