// A slow PNG writer for the tests. It follows the PNG standard, and shares nothing with png.stet.
import crc
import gzip
import random
import ./picture { Picture, Pixel, Plane, Side }

pub data Format { color_type: u8, depth: Int }

// All that the standard allows.
pub fn formats() -> List<Format> {
  allowed: List<(u8, List<Int>)> = [
    (0, [1, 2, 4, 8, 16]),
    (2, [8, 16]),
    (3, [1, 2, 4, 8]),
    (4, [8, 16]),
    (6, [8, 16]),
  ]
  allowed.flat_map(((color_type, depths)) => depths.map(depth => Format { color_type, depth }))
}

pub data Recipe {
  format: Format,
  width: Side,
  height: Side,
  is_interlaced: Bool,
  has_transparency: Bool = false,
  seed: u16 = 0,
}

// Makes up a file, and returns it with the picture that it holds.
pub fn Recipe.make(self) -> (List<u8>, Picture) {
  Format { color_type, depth } = @format
  var rng = random.new(@seed)
  pixels = @random_samples(edit rng)
  colors = List.filled_by(1 << min(depth, 8), _ => List.filled_by(3, _ => rng.below(256)))
  transparency: List<Int> = match color_type {
    0 | 2 if @has_transparency => pixels[0]
    3 if @has_transparency => List.filled_by(1 + rng.below(colors.size), _ => rng.below(256))
    else => []
  }

  var file = concat([[137, 80, 78, 71, 13, 10, 26, 10]])
  layout = [u8(depth), color_type, 0, 0, u8(Int(@is_interlaced))]
  file += chunk("IHDR", concat([packed([@width, @height], 32), layout]))
  file += chunk("gAMA", packed([45_455], 32))

  // A file in full color may suggest a palette, which doesn't change its pixels.
  if color_type is 2 | 3 | 6 {
    file += chunk("PLTE", colors.flat_map(color => packed(color, 8)))
  }

  if not transparency.is_empty() {
    file += chunk("tRNS", packed(transparency, if color_type == 3 { 8 } else { 16 }))
  }

  for piece in gzip.compress(@filtered_rows(pixels), format: :zlib).chunks(1 + rng.below(200)) {
    file += chunk("IDAT", piece)
  }

  file += chunk("tEXt", concat(["Title", [0], "test"])) + chunk("IEND", [])
  (file, @picture_of(pixels.map(stored => @channels_of(stored, colors, transparency))))
}

// Some pixels are the first one again, or nearly, since that may be the transparent color.
fn Recipe.random_samples(self, edit rng: random.Rng) -> List<List<Int>> {
  count = match @format.color_type {
    2 => 3
    4 => 2
    6 => 4
    else => 1
  }

  first = List.filled_by(count, _ => Int(rng.below(1 << @format.depth)))
  List.filled_by(@width * @height, at => {
    if at == 0 or rng.below(8) == 0 { return first }
    if rng.below(4) > 0 { return first.map(_ => Int(rng.below(1 << @format.depth))) }
    var near = copy first
    channel = rng.below(count)
    near[channel] ^= 1 << rng.below(@format.depth)
    near
  })
}

// Returns red, green, blue and alpha, out of 65,535.
fn Recipe.channels_of(self, stored: [Int], colors: [List<Int>], transparency: [Int]) -> List<Int> {
  levels = stored.map(value => value * 65_535 / ((1 << @format.depth) - 1))
  opacity = if stored == transparency { 0 } else { 65_535 }
  match @format.color_type {
    0 => [levels[0], levels[0], levels[0], opacity]
    2 => levels + [opacity]
    3 => (colors[stored[0]] + [transparency.get(stored[0]) else 255]).map(level => level * 257)
    4 => [levels[0], levels[0], levels[0], levels[1]]
    else => levels
  }
}

fn Recipe.picture_of(self, pixels: [List<Int>]) -> Picture {
  high: List<Pixel> = pixels.map(levels => packed(levels.map(level => level / 256), 8).load_le32(0))
  low: List<Pixel> = pixels.map(levels => packed(levels.map(level => level % 256), 8).load_le32(0))
  Picture {
    plane: Plane { width: @width, height: @height, pixels: high },
    low_bytes: if @format.depth == 16 { low } else { none },
  }
}

// The pass that has each pixel, as the standard draws it.
const interlacing: List<Text> = [
  "16462646",
  "77777777",
  "56565656",
  "77777777",
  "36463646",
  "77777777",
  "56565656",
  "77777777",
]

// The rows take the five filters in turn, starting from the seed.
fn Recipe.filtered_rows(self, pixels: [List<Int>]) -> List<u8> {
  pixel_size = max(pixels[0].size * @format.depth / 8, 1)
  var rows = List<u8>(), filter = u8(@seed % 5)
  for pass in "1234567".bytes {
    var above = List<u8>()
    for y in 0..@height {
      var stored = List<Int>()
      for x in 0..@width {
        own_pass: u8 = if @is_interlaced { interlacing[y % 8][x % 8] } else { '1' }
        if own_pass == pass { stored += pixels[y * @width + x] }
      }

      if stored.is_empty() { continue }
      row = packed(stored, @format.depth)
      rows.push(filter)
      rows += filtered(filter, row, above, pixel_size)
      (above, filter) = (row, (filter + 1) % 5)
    }
  }

  rows
}

fn filtered(filter: u8, row: [u8], above: [u8], pixel_size: Int) -> List<u8> {
  List.filled_by(row.size, i => {
    (left, up) = (Int(row.get(i - pixel_size) else 0), Int(above.get(i) else 0))
    corner = Int(above.get(i - pixel_size) else 0)
    nearest = [left, up, corner].sorted_by(byte => (left + up - corner - byte).abs())[0]
    u8.wrap(Int(row[i]) - [0, left, up, (left + up) / 2, nearest][filter])
  })
}

// Writes each value in this many bits, highest first. The bits left over may be anything.
fn packed(values: [Int], depth: Int) -> List<u8> {
  bits = values.flat_map(value => List.filled_by(depth, i => (value >> (depth - 1 - i)) % 2))
  List.filled_by(bits.size.ceil_div(8), at => {
    var byte = 0
    for i in 0..8 { byte = 2 * byte + (bits.get(8 * at + i) else 1) }
    u8(byte)
  })
}

fn chunk(kind: Str, body: [u8]) -> List<u8> {
  checksum = crc.crc32(0, concat([kind, body]))
  concat([u32(body.size).be_bytes(), kind, body, checksum.be_bytes()])
}
