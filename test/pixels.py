"""A PNG reader for the scripts, which shares nothing with the program's."""
import pathlib
import struct
import zlib


def pixels(path):
    """Returns the header and the rows of a file whose rows aren't filtered."""
    data, at, compressed = path.read_bytes(), 8, b""
    while at < len(data):
        size, kind = struct.unpack_from(">I4s", data, at)
        body = data[at + 8:at + 8 + size]
        assert data[at + 8 + size:at + 12 + size] == struct.pack(">I", zlib.crc32(kind + body))
        compressed += body if kind == b"IDAT" else b""
        at += 12 + size
    return data[16:29], zlib.decompress(compressed)


def tree(folder):
    return {path.relative_to(folder): pixels(path) for path in pathlib.Path(folder).rglob("*.png")}
