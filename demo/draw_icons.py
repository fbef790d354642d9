"""Draws a small icon set to try the program on: python3 demo/draw_icons.py FOLDER [SIZE...]"""
import math
import os
import struct
import sys
import zlib


# A shape gives the distance from a point to its edge, which is negative inside. The grid is 32 wide.
def box(left, top, right, bottom, radius):
    def distance(x, y):
        dx = abs(x - (left + right) / 2) - (right - left) / 2 + radius
        dy = abs(y - (top + bottom) / 2) - (bottom - top) / 2 + radius
        return math.hypot(max(dx, 0), max(dy, 0)) + min(max(dx, dy), 0) - radius
    return distance


def disc(cx, cy, radius):
    return lambda x, y: math.hypot(x - cx, y - cy) - radius


def line(ax, ay, bx, by, width=2.5):
    def distance(x, y):
        along = ((x - ax) * (bx - ax) + (y - ay) * (by - ay)) / ((bx - ax) ** 2 + (by - ay) ** 2)
        along = min(max(along, 0), 1)
        return math.hypot(x - ax - along * (bx - ax), y - ay - along * (by - ay)) - width / 2
    return distance


def gear(x, y):
    teeth = min(max(4 * math.cos(8 * math.atan2(y - 16, x - 16)), -2), 2)
    return math.hypot(x - 16, y - 16) - 12 - teeth


FOLDER = [(box(2, 4, 15, 12, 2), "deep"), (box(2, 7, 30, 27, 2), "deep"), (box(2, 11, 30, 28, 2), "main")]
ICONS = {
    "folder": FOLDER,
    "folder-new": FOLDER + [(line(16, 15, 16, 24), "paper"), (line(11.5, 19.5, 20.5, 19.5), "paper")],
    "settings": [(gear, "deep"), (disc(16, 16, 8), "main"), (disc(16, 16, 4), "paper")],
    "search": [(line(19, 19, 28, 28, 5), "accent"), (disc(13, 13, 11), "deep"), (disc(13, 13, 8), "paper")],
    "mail": [(box(2, 6, 30, 26, 3), "main"), (line(6, 10, 16, 18), "paper"), (line(26, 10, 16, 18), "paper"),
             (disc(27, 7, 4.5), "accent")],
    "done": [(disc(16, 16, 14), "accent"), (line(9, 17, 14, 22, 4), "paper"), (line(14, 22, 23, 11, 4), "paper")],
}
LIGHT = {"main": (84, 154, 240), "deep": (34, 92, 176), "paper": (250, 250, 255), "accent": (244, 132, 40)}
DARK = {"main": (126, 104, 214), "deep": (190, 176, 250), "paper": (36, 32, 54), "accent": (250, 200, 90)}


def draw_pixel(layers, palette, size, column, row):
    x, y = (column + 0.5) * 32 / size, (row + 0.5) * 32 / size
    color, alpha = (0, 0, 0), 0
    for shape, role in layers:
        # The smallest size has sharpened edges, as an artist would give it.
        sharpness = 2 if size <= 16 else 1
        cover = min(max(0.5 - shape(x, y) * size / 32 * sharpness, 0), 1)
        color = [old * (1 - cover) + new * (1 - y / 160) * cover for old, new in zip(color, palette[role])]
        alpha = alpha * (1 - cover) + cover
    return tuple(round(c / alpha) for c in color) + (round(255 * alpha),) if alpha else (0, 0, 0, 0)


def disable(pixel):
    gray = 64 + (3 * pixel[0] + 6 * pixel[1] + pixel[2]) // 16 if pixel[3] else 0
    return (gray, gray, gray, pixel[3] * 2 // 5)


def chunk(kind, body):
    return struct.pack(">I", len(body)) + kind + body + struct.pack(">I", zlib.crc32(kind + body))


def save(path, rows):
    header = struct.pack(">IIBBBBB", len(rows[0]), len(rows), 8, 6, 0, 0, 0)
    data = b"".join(b"\0" + b"".join(map(bytes, row)) for row in rows)
    os.makedirs(os.path.dirname(path), exist_ok=True)
    with open(path, "wb") as file:
        file.write(b"\x89PNG\r\n\x1a\n" + chunk(b"IHDR", header) + chunk(b"IDAT", zlib.compress(data, 9))
                   + chunk(b"IEND", b""))


if __name__ == "__main__":
    folder = sys.argv[1]
    for size in map(int, sys.argv[2:] or [16, 24, 32, 48, 64, 128]):
        for name, layers in ICONS.items():
            light, dark = ([[draw_pixel(layers, palette, size, x, y) for x in range(size)] for y in range(size)]
                           for palette in (LIGHT, DARK))
            save(f"{folder}/light/{size}/{name}.png", light)
            save(f"{folder}/dark/{size}/{name}.png", dark)
            save(f"{folder}/disabled/{size}/{name}.png", [list(map(disable, row)) for row in light])
