import ./picture { Side }
import ./resource { Entry }
import ./samples { blank }

fn entry(name: Str, side: Side, parent: Size?, body_size: Size) -> Entry {
  Entry { ..blank(name, parent, side, side), body: List.filled(body_size, 1) }
}

test "each picture is shown below its parent" {
  entries = [
    entry("a.png", 16, 3, 4),
    entry("b.png", 8, none, 0),
    entry("c.png", 16, 0, 1),
    entry("d.png", 32, none, 100),
    entry("e.png", 24, 3, 9),
  ]
  expect text(resource.read(resource.write(entries))).lines() == [
    "bytes   size  icon       predicted from",
    "    6    8x8  b.png      -",
    "  106  32x32  d.png      -",
    "   10  16x16    a.png    d.png",
    "    7  16x16      c.png  a.png",
    "   15  24x24    e.png    d.png",
  ]
}
