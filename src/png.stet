// Reads any still PNG file, and writes RGBA ones.
part proofs/png

import crc
import cursor
import gzip
import ./picture { Picture, Pixel, Plane, Side, is_too_large, is_within_limits, rgba, sample }

pub table Unreadable | message: Text {
  not_png            | "it isn't a PNG file"
  truncated          | "the PNG file is cut short"
  bad_checksum       | "a checksum in the PNG file is wrong"
  bad_header         | "the PNG file's header is invalid"
  bad_chunk          | "the PNG file has an invalid or unknown chunk"
  bad_pixels         | "the PNG file's pixel data is invalid"
  too_large          | "the picture is {picture.too_large}"
  animated           | "it's an animation, and only its first frame could be kept"
}

const signature: [u8; 8] = [0x89, 'P', 'N', 'G', '\r', '\n', 0x1a, '\n']

table ColorType | code: u8 | channels: Int | min_depth: Int | max_depth: Int {
  gray          | 0        | 1             | 1              | 16
  color         | 2        | 3             | 8              | 16
  indexed       | 3        | 1             | 1              | 8
  gray_alpha    | 4        | 2             | 8              | 16
  color_alpha   | 6        | 4             | 8              | 16
}

// The bits in a sample.
type Depth = Int where it == 1 or it == 2 or it == 4 or it == 8 or it == 16

data Header { width: Side, height: Side, depth: Depth, color_type: ColorType, is_interlaced: Bool }
  where width * height <= picture.max_pixels

// The chunks that decide the pixels.
data Chunks { header: Header, palette: [u8], transparency: [u8], compressed: List<u8> }

// Those chunks come in this order, and only the last may be repeated. Readers disagree on the
// pixels of any other file.
type Stage = header | palette | transparency | pixels

// The pixels that one pass covers. It starts at (left, top), and moves in these steps.
data Pass { left: Int, top: Int, step_x: Int, step_y: Int }
  where 0 <= left < step_x <= 8 and 0 <= top < step_y <= 8

pub fn decode(file: [u8]) -> Picture fails Unreadable {
  claim never panics

  // A picture that's too large is refused before its pixels are inflated.
  claim before inflate(input) { is_within_limits(input.header.width, input.header.height) }

  chunks = read_chunks(file) catch cursor.Error(_) { fail Unreadable.truncated }
  header = chunks.header
  var rows = inflate(chunks)

  // The header's size can be trusted now, since there's data for all of it.
  count = header.width * header.height
  var pixels = List.filled(count, Pixel(0))
  var low_bytes = List.filled(if header.depth == 16 { count } else { 0 }, Pixel(0))
  var at = 0
  for done, pass in header.passes() {
    invariant 0 <= at and at + data_size(header, header.passes()[done..]) == rows.size

    proof first_pass(header, header.passes()[done..])
    spec later = data_size(header, header.passes()[done + 1..])
    columns = header.columns(pass)
    row_size = header.row_size(pass)
    var above = List.filled(row_size, u8(0))
    for line in 0..header.lines(pass) {
      invariant 0 <= at and at + (header.lines(pass) - line) * (1 + row_size) + later == rows.size

      y = pass.top + line * pass.step_y
      prove y < header.height
      filter = rows[at]
      edit row = rows[at + 1..at + 1 + row_size]
      unfilter(filter, edit row, above, header.pixel_bits().ceil_div(8))
      for column in 0..columns {
        prove pass.left + column * pass.step_x < header.width
        [r, g, b, a] = chunks.channels_at(row, column)
        place = y * header.width + pass.left + column * pass.step_x
        pixels[place] = rgba(u8(r >> 8), u8(g >> 8), u8(b >> 8), u8(a >> 8))
        if header.depth == 16 {
          low_bytes[place] = rgba(u8.wrap(r), u8.wrap(g), u8.wrap(b), u8.wrap(a))
        }
      }

      above.copy_from(row)
      at += 1 + row_size
    }
  }

  Picture {
    plane: Plane { width: header.width, height: header.height, pixels },
    low_bytes: if header.depth == 16 { low_bytes } else { none },
  }
}

fn read_chunks(file: [u8]) -> Chunks {
  claim if succeeds { has_whole_key(result) }

  var input = cursor.new(file.strip_prefix(signature) else fail Unreadable.not_png)
  (first_kind, first_body) = read_chunk(edit input)
  if first_kind != "IHDR".bytes { fail Unreadable.bad_header }
  header = parse_header(first_body) else fail Unreadable.bad_header
  var chunks = Chunks { header, palette: [], transparency: [], compressed: [] }
  var stage = Stage.header
  loop {
    (kind, body) = read_chunk(edit input)
    match kind.utf8() else fail Unreadable.bad_chunk {
      "IEND" => break
      "PLTE" if stage is :header => {
        chunks.palette = body
        stage = :palette
      }
      "tRNS" if stage is :header | :palette and chunks.has_room_for_alphas(body.size) => {
        chunks.transparency = body
        stage = :transparency
      }
      "IDAT" => {
        chunks.compressed.extend(body)
        stage = :pixels
      }
      "PLTE" | "tRNS" => fail Unreadable.bad_chunk
      "acTL" => fail Unreadable.animated
      // A chunk whose name starts with a capital is one that a reader has to understand.
      else => if kind[0] is not 'a'..='z' { fail Unreadable.bad_chunk }
    }
  }

  has_color_key = header.color_type is :gray | :color and not chunks.transparency.is_empty()
  if has_color_key and chunks.transparency.size != 2 * header.color_type.channels {
    fail Unreadable.bad_chunk
  }

  chunks
}

fn Chunks.has_room_for_alphas(self, count: Size) -> Bool {
  @header.color_type is not :indexed or count <= @palette.size / 3
}

// Returns the chunk's kind and its body.
fn read_chunk(edit input: cursor.Cursor) -> ([u8], [u8]) {
  size = Int(input.be32())
  chunk = input.bytes(4 + size)
  if input.be32() != crc.crc32(0, chunk) { fail Unreadable.bad_checksum }
  (chunk[..4], chunk[4..])
}

fn parse_header(body: [u8]) -> Header? {
  if body.size != 13 { return none }
  [depth, code, 0, 0, interlace] = body[8..] else return none
  color_type = try ColorType.all.first_where(candidate => candidate.code == code)
  is_allowed = color_type.min_depth <= depth <= color_type.max_depth
  if not is_allowed or interlace > 1 { return none }
  (width, height) = (body.load_be32(0), body.load_be32(4))
  if is_too_large(width, height) { fail Unreadable.too_large }
  Header {
    width: try Side.of(width),
    height: try Side.of(height),
    depth: try Depth.of(depth),
    color_type,
    is_interlaced: interlace == 1,
  }
}

// Returns the passes that have any pixels.
fn Header.passes(self) -> List<Pass> {
  claim result.size <= 7 and every pass in result { pass.left < @width and pass.top < @height }

  if not @is_interlaced { return [Pass { left: 0, top: 0, step_x: 1, step_y: 1 }] }
  [(0, 0, 8, 8), (4, 0, 8, 8), (0, 4, 4, 8), (2, 0, 4, 4), (0, 2, 2, 4), (1, 0, 2, 2), (0, 1, 1, 2)]
    .map(((left, top, step_x, step_y)) => Pass { left, top, step_x, step_y })
    .filter(pass => pass.left < @width and pass.top < @height)
}

fn Header.pixel_bits(self) -> Int { @depth * @color_type.channels }
fn Header.columns(self, pass: Pass) -> Int { (@width - pass.left).ceil_div(pass.step_x) }
fn Header.lines(self, pass: Pass) -> Int { (@height - pass.top).ceil_div(pass.step_y) }
fn Header.row_size(self, pass: Pass) -> Int { (@columns(pass) * @pixel_bits()).ceil_div(8) }

// Returns the rows of every pass, each after the byte that names its filter.
fn inflate(chunks: Chunks) -> List<u8> {
  claim never panics
  claim if succeeds {
    result.size == data_size(chunks.header, chunks.header.passes())
  }

  header = chunks.header
  var size = 0
  for done, pass in header.passes() {
    invariant size == data_size(header, header.passes()[..done]) and 0 <= size <= done * (1 << 32)

    prove 0 <= header.lines(pass) <= 1 << 14 and 0 <= header.row_size(pass) <= 1 << 17
    size += header.lines(pass) * (1 + header.row_size(pass))
  }

  rows = gzip.decompress(chunks.compressed, max_output: size, format: :zlib) catch _ {
    fail Unreadable.bad_pixels
  }

  if rows.size != size { fail Unreadable.bad_pixels }
  rows
}

fn unfilter(filter: u8, edit row: [u8], above: [u8], pixel_size: Int) {
  require above.size == row.size, 1 <= pixel_size <= 8

  if filter > 4 { fail Unreadable.bad_pixels }
  if filter == 0 { return }
  for i in 0..row.size {
    (left, corner) = if i < pixel_size {
      (u8(0), u8(0))
    } else {
      (row[i - pixel_size], above[i - pixel_size])
    }

    row[i] = row[i] +% match filter {
      1 => left
      2 => above[i]
      3 => u8((Int(left) + above[i]) / 2)
      else => paeth(left, above[i], corner)
    }
  }
}

fn paeth(left: u8, above: u8, corner: u8) -> u8 {
  guess = Int(left) + above - corner
  (to_left, to_above, to_corner) =
    ((guess - left).abs(), (guess - above).abs(), (guess - corner).abs())
  if to_left <= min(to_above, to_corner) {
    left
  } else if to_above <= to_corner {
    above
  } else {
    corner
  }
}

// Returns a pixel's red, green, blue and alpha, each stretched to 16 bits.
inline fn Chunks.channels_at(self, row: [u8], column: Int) -> [Int; 4] {
  proved require has_whole_key(self),
    0 <= column < 1 << 31,
    (column + 1) * @header.pixel_bits() <= 8 * row.size
  claim never panics
  claim if succeeds {
    every level in result { 0 <= level <= 0xffff }
  }

  depth = @header.depth
  channels = @header.color_type.channels
  var stored = [0; 4]
  for i in 0..channels { stored[i] = stored_sample(row, column * channels + i, depth) }
  stretch = match depth {
    1 => 0xffff
    2 => 0x5555
    4 => 0x1111
    8 => 0x0101
    else => 1
  }

  [a, b, c, d] = [
    stored[0] * stretch,
    stored[1] * stretch,
    stored[2] * stretch,
    stored[3] * stretch,
  ]
  match @header.color_type {
    :gray => [a, a, a, @keyed_alpha(stored[..1])]
    :color => [a, b, c, @keyed_alpha(stored[..3])]
    :gray_alpha => [a, a, a, b]
    :color_alpha => [a, b, c, d]
    :indexed => {
      index = stored[0]
      entry = @palette.slice(3 * index, 3 * index + 3) else fail Unreadable.bad_pixels

      // The palette's entries are opaque from where the transparency chunk stops.
      opacity = @transparency.get(index) else 255
      [
        Int(entry[0]) * 0x0101,
        Int(entry[1]) * 0x0101,
        Int(entry[2]) * 0x0101,
        Int(opacity) * 0x0101,
      ]
    }
  }
}

// A file with no alpha channel may name one color that's transparent.
fn Chunks.keyed_alpha(self, stored: [Int]) -> Int {
  if @transparency.is_empty() { return 0xffff }
  for i, value in stored {
    if Int(@transparency.load_be16(2 * i)) % (1 << @header.depth) != value { return 0xffff }
  }

  0
}

inline fn stored_sample(row: [u8], index: Int, depth: Int) -> Int {
  if depth == 8 { return row[index] }
  if depth == 16 { return row.load_be16(2 * index) }
  bit = index * depth
  (Int(row[bit / 8]) >> (8 - depth - bit % 8)) % (1 << depth)
}

pub fn encode(picture: Picture) -> List<u8> {
  plane = picture.plane
  var header = List<u8>()
  header.put_be32(u32(plane.width))
  header.put_be32(u32(plane.height))
  header.extend([
    if picture.low_bytes is none { 8 } else { 16 },
    ColorType.color_alpha.code,
    0,
    0,
    0,
  ])

  // No row is filtered, since flat artwork deflates well as it is.
  var rows = List<u8>()
  for start in 0..plane.pixels.size by plane.width {
    rows.push(0)
    for at in start..start + plane.width {
      if picture.low_bytes is some(low) {
        for channel in 0..4 {
          rows.extend([sample(plane.pixels[at], channel), sample(low[at], channel)])
        }
      } else {
        rows.put_le32(plane.pixels[at])
      }
    }
  }

  var file = signature.list()
  put_chunk(edit file, "IHDR", header)
  for piece in gzip.compress(rows, format: :zlib).chunks(1 << 30) {
    put_chunk(edit file, "IDAT", piece)
  }

  put_chunk(edit file, "IEND", [])
  file
}

fn put_chunk(edit file: List<u8>, kind: [u8], body: [u8]) {
  file.put_be32(u32(body.size))
  file.extend(kind)
  file.extend(body)
  file.put_be32(crc.crc32(crc.crc32(0, kind), body))
}
