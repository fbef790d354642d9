import ./samples { Sketch, SmallSide }

// Cuts the source into cells so fine that each new pixel covers whole ones, and averages those.
fn plain_resized(source: Plane, width: Side, height: Side) -> Plane {
  Plane.filled_by(width, height, (x, y) => {
    var cells = List<Pixel>()
    for row in y * source.height..(y + 1) * source.height {
      for column in x * source.width..(x + 1) * source.width {
        cells.push(source.pixels[row / height * source.width + column / width])
      }
    }

    opacity = cells.sum(cell => Int(cell >> 24))
    if opacity == 0 { return cells[0] }
    var pixel = u32((2 * opacity + cells.size) / (2 * cells.size)) << 24
    for shift in [0, 8, 16] {
      total = cells.sum(cell => Int(cell >> 24) * ((cell >> shift) & 255))
      pixel |= u32((2 * total + opacity) / (2 * opacity)) << shift
    }

    pixel
  })
}

test "matches a plain version" (sketch: Sketch, width: SmallSide, height: SmallSide) {
  source = sketch.picture().plane
  expect resized(source, width, height) == plain_resized(source, width, height)
}

test "enlarging by a whole factor loses nothing" (sketch: Sketch) {
  source = sketch.picture().plane
  large = resized(source, 3 * source.width, 2 * source.height)
  expect resized(large, source.width, source.height) == source
}

test "a transparent pixel's color doesn't bleed" {
  source = Plane { width: 2, height: 1, pixels: [rgba(10, 20, 30, 255), rgba(255, 0, 255, 0)] }
  expect resized(source, 1, 1).pixels == [rgba(10, 20, 30, 128)]
}
