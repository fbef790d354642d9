import ./plain_png { Recipe, formats }
import ./samples { Sketch }

// Builds a file from its header's fields, its filtered rows and any other chunks.
fn file_of(
  size: (u32, u32),
  depth: u8,
  color_type: u8,
  rows: [u8],
  others: [(Str, [u8])] = [],
  interlace: u8 = 0,
) -> List<u8> {
  var file = signature.list()
  put_chunk(edit file, "IHDR", concat([
    size.0.be_bytes(),
    size.1.be_bytes(),
    [depth, color_type, 0, 0, interlace],
  ]))
  for (kind, body) in others { put_chunk(edit file, kind, body) }
  put_chunk(edit file, "IDAT", gzip.compress(rows, format: :zlib))
  put_chunk(edit file, "IEND", [])
  file
}

fn pixels_of(file: [u8]) -> List<Pixel> { decode(file).plane.pixels }
fn grays(levels: [u8]) -> List<Pixel> { levels.map(level => rgba(level, level, level, 255)) }

test "reading undoes writing" (sketch: Sketch) {
  expect decode(encode(sketch.picture())) == sketch.picture()
}

fn is_read_exactly(recipe: Recipe) -> Bool {
  (file, picture) = recipe.make()
  decode(file) == picture
}

// At this size every pass has several rows and columns. The seeds give each row each filter.
test "every format is read exactly, with every filter" {
  (format, is_interlaced, seed) = (each(formats()), each(false, true), u16(each(0..5)))
  has_transparency = seed % 2 == 0
  expect is_read_exactly(Recipe {
    format,
    width: 19,
    height: 13,
    is_interlaced,
    has_transparency,
    seed,
  })
}

test "an interlaced file is read exactly, whichever passes are empty" {
  format = each(formats().filter(format => format.color_type == 0))
  for width in 1..=9 {
    for height in 1..=9 {
      expect is_read_exactly(Recipe { format, width, height, is_interlaced: true })
    }
  }
}

test "a file that's over 256 pixels wide or high is read exactly" {
  (format, is_interlaced) = (each(formats()), each(false, true))
  (width, height) = each((300, 5), (5, 300))
  expect is_read_exactly(Recipe { format, width, height, is_interlaced })
}

type IconSide = Int where 1 <= it <= 24

test "any file that a plain writer makes is read exactly" (
  format_number: u8,
  width: IconSide,
  height: IconSide,
  is_interlaced: Bool,
  has_transparency: Bool,
  seed: u16,
) {
  format = formats()[format_number % formats().size]
  expect is_read_exactly(Recipe { format, width, height, is_interlaced, has_transparency, seed })
}

test "each color type, worked by hand" {
  expect pixels_of(file_of((3, 1), 2, 0, [0, 0b00_01_11_00])) == grays([0, 85, 255])
  expect pixels_of(file_of((1, 1), 8, 2, [0, 1, 2, 3])) == [rgba(1, 2, 3, 255)]
  expect pixels_of(file_of((1, 1), 8, 4, [0, 7, 9])) == [rgba(7, 7, 7, 9)]
  expect pixels_of(
    file_of((2, 1), 1, 3, [0, 0b1000_0000], [("PLTE", [1, 2, 3, 4, 5, 6]), ("tRNS", [9])])
  ) == [rgba(4, 5, 6, 255), rgba(1, 2, 3, 9)]

  deep = decode(file_of((1, 1), 16, 6, [0, 1, 2, 3, 4, 5, 6, 7, 8]))
  expect deep.plane.pixels == [rgba(1, 3, 5, 7)] and deep.low_bytes == [rgba(2, 4, 6, 8)]
}

test "a transparent color keeps its channels" {
  expect pixels_of(file_of((2, 1), 8, 2, [0, 1, 2, 3, 1, 2, 4], [("tRNS", [0, 1, 0, 2, 0, 3])]))
    == [rgba(1, 2, 3, 0), rgba(1, 2, 4, 255)]
}

test "each filter, worked by hand" {
  rows: List<u8> = [1, 10, 5, 2, 1, 250, 3, 1, 1, 4, 1, 1]
  expect pixels_of(file_of((2, 4), 8, 0, rows)) == grays([10, 15, 11, 9, 6, 8, 7, 9])
}

test "an interlaced file's passes go to their places" {
  rows: List<u8> = [0, 1, 0, 3, 0, 7, 9, 0, 2, 0, 8, 0, 4, 5, 6]
  expect pixels_of(file_of((3, 3), 8, 0, rows, interlace: 1)) == grays([1, 2, 3, 4, 5, 6, 7, 8, 9])
}

test "invalid files are refused" {
  expect decode("GIF89a") fails :not_png
  expect decode(file_of((0, 1), 8, 0, [0])) fails :bad_header
  expect decode(file_of((1, 1), 4, 2, [0, 0, 0])) fails :bad_header
  expect decode(file_of((1, 1), 8, 0, [5, 0])) fails :bad_pixels
  expect decode(file_of((1, 1), 8, 0, [0, 0, 0])) fails :bad_pixels
  expect decode(file_of((1, 1), 8, 3, [0, 1], [("PLTE", [1, 2, 3])])) fails :bad_pixels
  expect decode(file_of((1, 1), 8, 0, [0, 0], [("tRNS", [1])])) fails :bad_chunk
  expect decode(file_of((1, 1), 8, 0, [0, 0], [("CgBI", [])])) fails :bad_chunk
  expect decode(file_of((1, 1), 8, 0, [0, 0], [("acTL", [])])) fails :animated
}

test "a header is accepted only with a format and methods that the standard has" {
  for code in 0..8 {
    for depth in 0..=32 {
      header = parse_header([0, 0, 0, 1, 0, 0, 0, 1, u8(depth), u8(code), 0, 0, 0])
      expect (header is not none) == formats().has(plain_png.Format { color_type: u8(code), depth })
    }
  }

  endings: List<List<u8>> = [[1, 0, 0], [0, 1, 0], [0, 0, 2], [0, 0], [0, 0, 0, 0]]
  expect parse_header(concat([[0, 0, 0, 1, 0, 0, 0, 1, 8, 0], each(endings)])) is none
}

// Other readers refuse these or pass over a chunk, so there's no telling which pixels were meant.
test "a palette or transparency that's repeated or out of place is refused" {
  palette: (Str, [u8]) = ("PLTE", "rgb".bytes)
  alphas: (Str, [u8]) = ("tRNS", "a".bytes)
  expect pixels_of(file_of((1, 1), 8, 3, [0, 0], [palette, alphas])) == [rgba('r', 'g', 'b', 'a')]
  expect decode(file_of((1, 1), 8, 3, [0, 0], [palette, ("PLTE", [4, 5, 6])])) fails :bad_chunk
  expect decode(file_of((1, 1), 8, 3, [0, 0], [palette, alphas, ("tRNS", [])])) fails :bad_chunk
  expect decode(file_of((1, 1), 8, 3, [0, 0], [alphas, palette])) fails :bad_chunk
  expect decode(file_of((1, 1), 8, 3, [0, 0], [palette, ("tRNS", [1, 2])])) fails :bad_chunk

  var late = file_of((1, 1), 8, 0, [0, 7])
  end = late.split_off(late.size - 12)
  put_chunk(edit late, "tRNS", [0, 7])
  expect decode(late + end) fails :bad_chunk
}

test "a transparent color is refused before a palette, or after an empty chunk of pixels" {
  key: (Str, [u8]) = ("tRNS", "\0r\0g\0b".bytes)
  expect pixels_of(file_of((1, 1), 8, 2, "\0rgb", [key])) == [rgba('r', 'g', 'b', 0)]
  expect decode(file_of((1, 1), 8, 2, "\0rgb", [key, ("PLTE", [1, 2, 3])])) fails :bad_chunk
  expect decode(file_of((1, 1), 8, 2, "\0rgb", [("IDAT", []), key])) fails :bad_chunk
}

// Every list of up to `length` of these chunks.
fn sequences_of(chunks: [(Str, [u8])], length: Int) -> List<List<(Str, [u8])>> {
  var sequences: List<List<(Str, [u8])>> = [[]]
  if length == 0 { return sequences }
  for shorter in sequences_of(chunks, length - 1) {
    for chunk in chunks { sequences.push(shorter + [chunk]) }
  }

  sequences
}

test "chunks are accepted in just the orders that the standard allows" {
  chunks: List<(Str, [u8])> = [
    ("PLTE", "rgb".bytes),
    ("PLTE", []),
    ("tRNS", "\0r\0g\0b".bytes),
    ("tRNS", []),
    ("IDAT", []),
  ]
  for others in sequences_of(chunks, 4) {
    kinds = others.map(((kind, _)) => kind).join("")
    is_allowed = kinds.trim_prefix("PLTE").trim_prefix("tRNS").replace("IDAT", "").is_empty()
    file = file_of((1, 1), 8, 2, "\0abc", others)
    if is_allowed {
      expect pixels_of(file) == [rgba('a', 'b', 'c', 255)]
    } else {
      expect decode(file) fails :bad_chunk
    }
  }
}

test "a huge size with no data behind it is refused" {
  side = each(u32(4097), 65_536, 100_000, 0x7fff_ffff, 0xffff_ffff)
  expect decode(file_of((side, side), 16, 6, [0, 0])) fails :too_large
  expect decode(file_of((4096, 4096), 16, 6, [0, 0])) fails :bad_pixels
}

test "a file that's cut short or changed anywhere is refused" {
  file = file_of((2, 1), 8, 0, [0, 1, 2])
  for at in 0..file.size {
    expect decode(file[..at]) fails _
    var changed = copy file
    changed[at] ^= 0x10
    expect decode(changed) fails _
  }
}

// These have correct checksums, so they reach the code behind those.
test "of any header's rows, only one length is accepted" (
  width: samples.SmallSide,
  color_type: ColorType,
  depth_power: u8,
  is_interlaced: Bool,
  filler: u8,
) {
  depth = u8(1) << (depth_power % 5)
  var accepted = 0
  for size in 0..40 {
    rows = List.filled(size, filler % 5)
    file = file_of((u32(width), 2), depth, color_type.code, rows, interlace: u8(Int(is_interlaced)))
    _ = decode(file) catch _ { continue }
    accepted += 1
  }

  expect accepted <= 1
}
