import ./picture { rgba }
import ./samples { Sketch, Theme, icon }

fn reads_back(picture: Picture, parent: read Picture?) -> Bool {
  decode(encode(picture, parent), picture.shape(), parent) == picture
}

test "a picture reads back alone" (sketch: Sketch) { expect reads_back(sketch.picture(), none) }

test "a picture reads back from any parent" (sketch: Sketch, parent: Sketch) {
  expect reads_back(sketch.picture(), parent.picture())
}

test "an icon reads back from each size and theme" {
  expect reads_back(icon(16, each(Theme.all)), icon(each(12, 16, 32), each(Theme.all)))
}

test "hand-sharpened edges and hidden colors read back" {
  var sharpened = icon(16)
  for at, edit pixel in sharpened.plane.pixels {
    pixel = if pixel >> 24 >= 128 { pixel | 0xff00_0000 } else { rgba(u8(at), 0, 255, 0) }
  }

  expect reads_back(sharpened, icon(32))
}

test "any bytes decode to a picture of the right shape" (
  body: List<u8>,
  sketch: Sketch,
  parent: Sketch,
) {
  shape = sketch.picture().shape()
  expect decode(body, shape, parent.picture()).shape() == shape
}

// No encoder would lead the models where these bytes do, and they have time to drift far.
test "a long forged body decodes without a panic" (seed: u8, pattern: List<u8>, parent: Sketch) {
  noise = samples.noise(600, 1, seed).pixels
  body = List.filled_by(noise.size, at => {
    if pattern.is_empty() or seed % 2 == 0 {
      u8.wrap(noise[at])
    } else {
      pattern[at % pattern.size]
    }
  })

  shape = Shape { width: 24, height: 16, is_deep: parent.is_deep }
  expect decode(body, shape, parent.picture()).shape() == shape
}

test "a larger size makes an icon cheaper" {
  expect encode(icon(16), icon(64)).size < encode(icon(16), none).size * 3 / 4
}

test "a theme pays for each new color once, however the colors are scattered" {
  places = samples.noise(32, 32, 1).pixels.map(number => number % 6)
  light = with_palette(places, 2)
  dark = with_palette(places, 3)
  expect encode(dark, none).size > 330 and encode(dark, light).size < 70
}

fn with_palette(places: [u32], seed: u8) -> Picture {
  palette = samples.noise(6, 1, seed).pixels
  Picture { plane: Plane.filled_by(32, 32, (x, y) => palette[places[32 * y + x]]) }
}

test "a gray form costs little, even where no color repeats" {
  colorful = Picture { plane: samples.noise(32, 32, 1) }
  var gray = copy colorful
  for edit pixel in gray.plane.pixels {
    level = u8((3 * (pixel % 256) + 6 * ((pixel >> 8) % 256) + (pixel >> 16) % 256) / 10)
    pixel = rgba(level, level, level, u8(pixel >> 25))
  }

  expect encode(gray, colorful).size < encode(gray, none).size / 3
}

test "a copy, or an enlargement by a whole factor, has an empty body" (sketch: Sketch) {
  original = sketch.picture()
  expect encode(original, original).is_empty() and reads_back(original, original)

  enlarged = Picture { plane: scale.resized(original.plane, 2 * sketch.width, 2 * sketch.height) }
  expect encode(enlarged, original).is_empty() and reads_back(enlarged, original)
}

test "one changed pixel costs a few bytes" {
  var touched_up = icon(32)
  touched_up.plane.pixels[500] ^= 0x0020_4000
  expect encode(touched_up, icon(32)).size < encode(touched_up, none).size / 10
}

test "a large flat picture is padded, and reads back" {
  flat = Picture { plane: Plane.filled_by(256, 128, (_, _) => 0) }
  expect encode(flat, none) == [0, 0] and reads_back(flat, none)
}
