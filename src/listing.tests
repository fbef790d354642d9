import ./picture { Shape }
import ./resource { Entry }

fn entry(name: Str, side: picture.Side, parent: Size?, body_size: Size) -> Entry {
  shape = Shape { width: side, height: side, is_deep: false }
  Entry { name, shape, parent, checksum: 0, body: List.filled(body_size, 1) }
}

test "each picture is shown below its parent" {
  entries = [
    entry("a", 16, 3, 4),
    entry("b", 8, none, 0),
    entry("c", 16, 0, 1),
    entry("d", 32, none, 100),
    entry("e", 24, 3, 9),
  ]
  expect text(resource.read(resource.write(entries))).lines() == [
    "bytes   size  icon   predicted from",
    "    6    8x8  b      -",
    "  106  32x32  d      -",
    "   10  16x16    a    d",
    "    7  16x16      c  a",
    "   15  24x24    e    d",
  ]
}
