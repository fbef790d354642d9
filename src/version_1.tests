// Round trips would still pass if a model changed, but files that people have kept wouldn't decode.
// The files here stand for theirs, so never write them again to make a test pass. Undo the change,
// or else raise the version in resource.stet.
import random
import ./decoding
import ./picture { Icon, Picture, Plane, Side, rgba }
import ./resource
import ./samples { icon, named, noise }

const small: [u8] = embed "../test/version_1/small.ladder"
const links: [u8] = embed "../test/version_1/links.ladder"

test "a file that version 1 wrote still decodes" {
  expect decoding.unpack(resource.read(small))
    == named([icon(8), icon(8, :disabled), icon(16), deep(icon(4), icon(4, :dark))])
}

test "each kind of link that version 1 wrote still decodes" {
  entries = resource.read_entries(links)
  expect entries.map(entry => entry.name) == kept_links().map(kept => kept.icon.name)
  parents = entries.map(entry => entry.parent.map(at => entries[at].name))
  expect parents == kept_links().map(kept => kept.parent)

  // Its names don't end in .png, so `resource.read` would refuse them.
  icons = named(kept_links().map(kept => kept.icon.picture))
  renamed =
    List.filled_by(entries.size, at => resource.Entry { ..entries[at], name: icons[at].name })
  expect decoding.unpack(resource.read(resource.write(renamed))) == icons
}

data Kept { icon: Icon, parent: Text? }

fn keep(name: Str, picture: Picture, from: Str? = none) -> Kept {
  Kept { icon: Icon { name, picture }, parent: from }
}

// `pack` would pass over many of these links, so `codec.encode` and `resource.write` were given
// them directly.
fn kept_links() -> List<Kept> {
  long_folder = "é".repeat(100) + "/" + "ü".repeat(100)
  [
    keep("32", icon(32)),

    // The steps of real ladders, down and up.
    keep("24", icon(24), from: "32"),
    keep("22", icon(22), from: "24"),
    keep("16", icon(16), from: "22"),
    keep("48", icon(48), from: "32"),
    keep("20", icon(20), from: "48"),
    keep("1", icon(1), from: "48"),
    keep("3", icon(3), from: "1"),
    keep("sharp/16", sharpened(icon(16)), from: "32"),
    keep("sharp/12", sharpened(icon(12)), from: "sharp/16"),

    keep("dark/32", icon(32, :dark), from: "32"),
    keep("disabled/24", icon(24, :disabled), from: "dark/32"),
    keep("other design", icon(24, :light, 3), from: "24"),
    keep("{long_folder}/copy", icon(16), from: "16"),
    keep("{long_folder}/copy of the copy", icon(16), from: "{long_folder}/copy"),

    // The first has enough pixels to need the largest tables.
    keep("tiles/wide", tiles(300, 112)),
    keep("tiles/tall", tiles(9, 270), from: "tiles/wide"),
    keep("tiles/row", tiles(70, 1), from: "tiles/tall"),
    keep("tiles/column", tiles(1, 70), from: "tiles/row"),
    keep("padded", Picture { plane: Plane.filled_by(256, 128, (_, _) => 0) }),

    keep("noise/alone", Picture { plane: noise(12, 11, 1) }),
    keep("noise/scaled", Picture { plane: noise(7, 13, 2) }, from: "noise/alone"),

    keep("deep/alone", deep(icon(12), icon(12, :dark))),
    keep("deep/changed", deep(icon(12, :light, 1), icon(12, :dark, 1)), from: "deep/alone"),
    keep("deep/scaled", deep(icon(9), icon(9, :dark)), from: "deep/alone"),
    keep("deep/same area", deep(tiles(16, 9), tiles(16, 9)), from: "deep/tiles"),
    keep("deep/tiles", deep(tiles(12, 12), icon(12)), from: "16"),
    keep("deep/made shallow", icon(12), from: "deep/changed"),
  ].sorted_by(kept => kept.icon.name[..])
}

fn deep(high: Picture, low: Picture) -> Picture {
  Picture { plane: high.plane, low_bytes: low.plane.pixels }
}

// Each pixel is opaque, or else transparent with a color hidden under it.
fn sharpened(take picture: Picture) -> Picture {
  for at, edit pixel in picture.plane.pixels {
    pixel = if pixel >> 24 >= 128 { pixel | 0xff00_0000 } else { rgba(u8(at), 0, 255, 0) }
  }

  picture
}

// Flat areas in a few colors, with a stray pixel here and there.
fn tiles(width: Side, height: Side) -> Picture {
  var rng = random.new(1)
  palette = noise(40, 1, 3).pixels
  plane = Plane.filled_by(width, height, (x, y) => {
    palette[if rng.below(200) == 0 { rng.below(40) } else { (x / 23 + 3 * ((x + y) / 31)) % 7 }]
  })

  Picture { plane }
}
