// Pictures, entries and releases for the tests of several modules.
import crc
import random
import ./packing
import ./picture { Icon, Picture, Pixel, Plane, Shape, Side, rgba }
import ./release { Release }
import ./resource { Entry }

pub type SmallSide = Int where 1 <= it <= 9

// A small picture to generate. Its colors repeat, as they do in an icon, but form no shapes.
pub data Sketch {
  width: SmallSide,
  height: SmallSide,
  colors: List<Pixel>,
  seed: u8,
  is_deep: Bool,
}

pub fn Sketch.picture(self) -> Picture {
  var rng = random.new(@seed)
  plane = Plane.filled_by(@width, @height, (_, _) => {
    @colors.get(rng.below(@colors.size + 1)) else u32(rng.below(1 << 32))
  })

  Picture { plane, low_bytes: if @is_deep { noise(@width, @height, @seed).pixels } else { none } }
}

// How a picture may differ from another, though it looks the same.
pub type Twist = exact_copy | transposed | other_depth | hidden_color | low_byte

// One of a few pictures, so that a list of these is full of copies and near copies.
pub data Alias { design: u8, twist: Twist }

pub fn Alias.picture(self) -> Picture {
  var plane = noise(2 + @design % 2, 1, @design % 4)
  plane.pixels[0] = 0
  var changed = copy plane.pixels
  changed[0] = 1
  match @twist {
    :exact_copy => Picture { plane }
    :transposed => Picture { plane: Plane { ..plane, width: plane.height, height: plane.width } }
    :other_depth => Picture { plane, low_bytes: plane.pixels }
    :hidden_color => Picture { plane: Plane { ..plane, pixels: changed } }
    :low_byte => Picture { plane, low_bytes: changed }
  }
}

// These are in byte order.
pub const icon_names: List<Text> = [
  "B.png", "a-b.png", "a.png", "a/b.png", "b.PNG", "c/d/e.png", "z.png", "é.png",
]

// A set of icons to generate. Any two are likely to share some names and some pictures.
pub data IconSet { pictures: [Alias?; 8] }

pub fn IconSet.icons(self) -> List<Icon> {
  var icons = List<Icon>()
  for at, name in icon_names {
    if @pictures[at] is some(alias) { icons.push(Icon { name, picture: alias.picture() }) }
  }

  icons
}

pub fn noise(width: Side, height: Side, seed: u8) -> Plane {
  var rng = random.new(seed)
  Plane.filled_by(width, height, (_, _) => u32(rng.below(1 << 32)))
}

pub table Theme {
  light
  dark
  disabled
}

// A shaded disc with a bar across it and smooth edges. Each `design` has the bar somewhere else.
pub fn icon(side: Side, theme: Theme = :light, design: Int = 0) -> Picture {
  plane = Plane.filled_by(side, side, (x, y) => {
    var covered = 0, on_bar = 0
    for i in 0..16 {
      (u, v) = ((8 * x + 2 * (i % 4) + 1) * 25 / side, (8 * y + 2 * (i / 4) + 1) * 25 / side)
      if (u - 100) * (u - 100) + (v - 100) * (v - 100) > 90 * 90 { continue }
      covered += 1
      if (2 * u + (design - 1) * v - 100 * design - 100).abs() < 40 { on_bar += 1 }
    }

    if covered == 0 { return 0 }
    (bar, shade, opacity) = (u8(200 * on_bar / covered), u8(50 * y / side), u8(255 * covered / 16))
    match theme {
      :light => rgba(bar + 20, bar / 2 + shade + 90, 230 - bar, opacity)
      :dark => rgba(235 - bar, 170 - shade - bar / 2, bar / 4 + 30, opacity)
      :disabled =>
        rgba(bar / 4 + shade + 99, bar / 4 + shade + 99, bar / 4 + shade + 99, opacity / 2)
    }
  })

  Picture { plane }
}

pub fn borrowed(pictures: [Picture]) -> List<read Picture> { pictures.map(picture => picture) }

pub fn named(pictures: [Picture]) -> List<Icon> {
  List.filled_by(pictures.size, at => Icon { name: "{at.zero_pad(4)}.png", picture: pictures[at] })
}

// Icons that are worth predicting from each other.
pub fn family() -> List<Icon> {
  named([icon(12), icon(12, :dark), icon(24), icon(24, :dark), icon(12, :light, 3)])
}

// The entry of a transparent picture, which needs no body, alone or from another such picture.
pub fn blank(name: Str, parent: Size? = none, width: Side = 10, height: Side = 10) -> Entry {
  shape = Shape { width, height, is_deep: false }
  checksum = crc.crc32(0, List.filled(4 * width * height, u8(0)))
  Entry { name, shape, parent, checksum, body: [] }
}

pub fn release_of(icons: [Icon], link_count: Size = 8) -> Release {
  Release.of(packing.pack(icons, link_count).file)
}
