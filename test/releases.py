"""Makes releases of an icon set, and patches between them, with the built program."""
import os
import pathlib
import struct
import subprocess
import sys
import time

sys.path.insert(0, str(pathlib.Path(__file__).resolve().parent.parent / "demo"))
from draw_icons import save
from pixels import pixels


def run(*arguments, **settings):
    """Returns the lines that were printed, and the seconds that it took."""
    start = time.monotonic()
    result = subprocess.run([os.environ["PROGRAM"], *arguments], check=True, stdout=subprocess.PIPE, text=True,
                            env={**os.environ, **settings})
    return result.stdout.splitlines(), time.monotonic() - start


def contents(name):
    return pathlib.Path(name).read_bytes()


def names_in(folder, pattern):
    return sorted(str(path.relative_to(folder)) for path in pathlib.Path(folder).glob(pattern))


def snapshot(top):
    """Maps each name to a link's target, to a file's bytes, or to None for anything else, such as a folder."""
    def state(path):
        return os.readlink(path) if path.is_symlink() else path.read_bytes() if path.is_file() else None

    paths = [pathlib.Path(above, name) for above, folders, files in os.walk(top) for name in folders + files]
    return {str(path.relative_to(top)): state(path) for path in paths}


def invert_middle_pixel(path):
    header, data = pixels(pathlib.Path(path))
    width, height = struct.unpack_from(">II", header)
    rows = [bytearray(data[at + 1:at + 1 + 4 * width]) for at in range(0, len(data), 1 + 4 * width)]
    for channel in range(4):
        rows[height // 2][width // 2 * 4 + channel] ^= 255
    save(path, [[row[at:at + 4] for at in range(0, len(row), 4)] for row in rows])
