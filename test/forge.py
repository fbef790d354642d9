"""Writes the index of a resource that `pack` wouldn't. src/resource.stet gives the format."""
import zlib

# A pattern for one LEB128 number.
NUMBER = rb"[\x80-\xff]*[\x00-\x7f]"


def leb128(number):
    return bytes([number]) if number < 128 else bytes([128 + number % 128]) + leb128(number // 128)


def number_of(encoded):
    return sum(byte % 128 << 7 * at for at, byte in enumerate(encoded))


def index(lines, records):
    """Returns all but the bodies. A line has a name, a width, a height and whether it's deep."""
    catalog = b"".join(b"\0%s\0" % name.encode() + b"".join(map(leb128, shape)) for name, *shape in lines)
    deflated = zlib.compress(catalog)[2:-4]
    start = b"ICLD\1" + leb128(len(deflated)) + deflated + records
    return start + zlib.crc32(start).to_bytes(4, "little")
