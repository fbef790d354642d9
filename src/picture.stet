// Pictures in memory.
import crc

// Red, green, blue and alpha, from the lowest byte up. The colors aren't multiplied by alpha.
pub type Pixel = u32

pub type Channel = Int where 0 <= it < 4

pub const red = 0
pub const green = 1
pub const blue = 2
pub const alpha = 3

// No icon is larger than this, and a picture that was could use up the memory.
const max_side = 16_384
pub const max_pixels = 16_777_216

pub const too_large: Text = "too large: the limits are {max_side.with_commas()} pixels a side, "
  + "and {max_pixels.with_commas()} in all"

// A width or a height.
pub type Side = Int where 1 <= it <= max_side

// Pixels with 8 bits to a channel, row by row from the top.
pub data Plane { width: Side, height: Side, pixels: List<Pixel> }
  where pixels.size == width * height and width * height <= max_pixels

// A picture with 16 bits to a channel has each channel's high byte in `plane`, and its low byte at
// the same place in `low_bytes`.
pub data Picture { plane: Plane, low_bytes: List<Pixel>? = none }
  where if low_bytes is some(low) { low.size == plane.pixels.size }

// A picture, and its file's path below the folder that's packed.
pub data Icon { name: Text, picture: Picture }

// Borrows each icon's picture, for code that has no use for the names.
pub fn pictures_of(icons: [Icon]) -> List<read Picture> {
  claim result.size == icons.size and every at, icon in icons { result[at] == icon.picture }

  icons.map(icon => icon.picture)
}

// All that a decoder has to be told about a picture. A deep one has 16 bits to a channel.
pub data Shape { width: Side, height: Side, is_deep: Bool } where width * height <= max_pixels

// This takes the dimensions that a file states, whatever they are.
pub fn is_too_large(width: u64, height: u64) -> Bool {
  claim result == not is_within_limits(width, height)

  width > max_side or height > max_side or width * height > max_pixels
}

pub spec fn is_within_limits(width: Int, height: Int) -> Bool {
  width <= 16_384 and height <= 16_384 and width * height <= 16_777_216
}

pub fn Picture.shape(self) -> Shape {
  Shape { width: @plane.width, height: @plane.height, is_deep: @low_bytes is not none }
}

// The CRC-32 of the pixels, and then of any low bytes. It leaves out the dimensions.
pub fn Picture.checksum(self) -> u32 {
  of_plane = add_pixels(0, @plane.pixels)
  if @low_bytes is some(low) { add_pixels(of_plane, low) } else { of_plane }
}

fn add_pixels(start: u32, pixels: [u32]) -> u32 {
  var sum = start, bytes = [u8(0); 4096]
  for run in pixels.chunks(1024) {
    for i, pixel in run { bytes.store_le32(4 * i, pixel) }
    sum = crc.crc32(sum, bytes[..4 * run.size])
  }

  sum
}

pub fn rgba(r: u8, g: u8, b: u8, a: u8) -> Pixel {
  u32(r) | (u32(g) << 8) | (u32(b) << 16) | (u32(a) << 24)
}

pub fn sample(pixel: Pixel, channel: Channel) -> u8 { u8.wrap(pixel >> (8 * channel)) }

pub fn Plane.filled_by(width: Side, height: Side, pixel_at: fn(Int, Int) -> Pixel) -> Plane {
  var pixels = List.filled(width * height, Pixel(0))
  for y in 0..height {
    for x in 0..width { pixels[y * width + x] = pixel_at(x, y) }
  }

  Plane { width, height, pixels }
}

test "a pixel gives back its channels" (r: u8, g: u8, b: u8, a: u8) {
  pixel = rgba(r, g, b, a)
  expect [red, green, blue, alpha].map(channel => sample(pixel, channel)) == [r, g, b, a]
}
