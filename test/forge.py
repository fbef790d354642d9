"""Writes what `pack` and `diff` wouldn't. src/resource.stet and src/patch.stet give the formats."""
import hashlib
import zlib

# A pattern for one LEB128 number.
NUMBER = rb"[\x80-\xff]*[\x00-\x7f]"


def leb128(number):
    return bytes([number]) if number < 128 else bytes([128 + number % 128]) + leb128(number // 128)


def number_of(encoded):
    return sum(byte % 128 << 7 * at for at, byte in enumerate(encoded))


def index(lines, records):
    """Returns all but the bodies. A line has a name, a width, a height and whether it's deep."""
    catalog = b"".join(b"\0%s\0" % name.encode() + b"".join(map(leb128, shape)) for name, *shape in lines)
    deflated = zlib.compress(catalog)[2:-4]
    start = b"ICLD\1" + leb128(len(deflated)) + deflated + records
    return start + zlib.crc32(start).to_bytes(4, "little")


def patch(old, new, contents):
    """It has the right digests for those two resources, and the right checksum."""
    start = b"ICLP\1" + hashlib.sha256(old).digest() + hashlib.sha256(new).digest() + contents
    return start + zlib.crc32(start).to_bytes(4, "little")
