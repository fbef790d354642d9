// Scales a picture to any size, in integer arithmetic.
import ./picture { Pixel, Plane, Side, alpha, is_within_limits, rgba, sample }

// Each new pixel is the average of the area that it covers, which is what drawing the same shapes
// at that size would give. So enlarging by a whole factor repeats pixels, and flat areas keep their
// exact color.
pub fn resized(source: Plane, width: Side, height: Side) -> Plane {
  proved require is_within_limits(width, height)
  claim never panics
  claim result.width == width and result.height == height

  if source.width == width and source.height == height { return source }
  columns = spans(source.width, width)
  rows = spans(source.height, height)

  // A side that's enlarged repeats its spans. Averaging each just once keeps the work in proportion
  // to the pixels, even where the other side shrinks, and so has long spans.
  var pixels = List.filled(width * height, Pixel(0))
  for y, row in rows {
    start = y * width
    if y > 0 and row == rows[y - 1] {
      pixels.copy_items(start - width, start, width)
      continue
    }

    for x, column in columns {
      is_repeat = x > 0 and column == columns[x - 1]
      pixels[start + x] = if is_repeat {
        pixels[start + x - 1]
      } else {
        average(source, column, row)
      }
    }
  }

  Plane { width, height, pixels }
}

// The run of old pixels that a new one covers along one side, and how much of each it covers.
data Span { first: Size, shares: List<u32> }

// It lies within the old side, and its shares make up one whole new pixel.
spec fn Span.fits(self, old_side: Int) -> Bool {
  @shares.size > 0 and @first + @shares.size <= old_side and @shares.sum() == old_side
}

fn spans(old_side: Side, new_side: Side) -> List<Span> {
  claim never panics
  claim result.size == new_side and every span in result { span.fits(old_side) }

  List.filled_by(new_side, index => span_at(index, old_side, new_side))
}

// Measured in units of 1 / (old_side * new_side), every pixel's edges are whole numbers.
fn span_at(index: Int, old_side: Side, new_side: Side) -> Span {
  proved require 0 <= index < new_side
  claim never panics
  claim result.fits(old_side)

  (start, end) = (index * old_side, (index + 1) * old_side)
  first = start / new_side
  var shares = List.filled(end.ceil_div(new_side) - first, u32(0))
  for i in 0..shares.size {
    invariant shares[..i].sum() == min(end, max(start, (first + i) * new_side)) - start

    shares[i] = u32(min(end, (first + i + 1) * new_side) - max(start, (first + i) * new_side))
  }

  Span { first, shares }
}

fn average(source: Plane, columns: Span, rows: Span) -> Pixel {
  proved require columns.fits(source.width), rows.fits(source.height)
  claim never panics

  corner = rows.first * source.width + columns.first
  first = source.pixels[corner]
  var differences: Pixel = 0
  for y in 0..rows.shares.size {
    start = corner + y * source.width
    for pixel in source.pixels[start..start + columns.shares.size] { differences |= pixel ^ first }
  }

  if differences == 0 { return first }

  // Colors are weighted by their alpha, so that those of transparent pixels don't show.
  var coverage = 0, colors = [0; 3]
  for y, row_share in rows.shares {
    invariant 0 <= coverage <= 255 * rows.shares[..y].sum() * source.width

    for x, column_share in columns.shares {
      invariant 0
        <= coverage
        <= 255 * (rows.shares[..y].sum() * source.width + row_share * columns.shares[..x].sum())
      invariant every total in colors { 0 <= total <= 255 * coverage }

      pixel = source.pixels[corner + y * source.width + x]
      weight = Int(row_share) * column_share * sample(pixel, alpha)
      prove row_share <= source.height and column_share <= source.width
      prove 0 <= weight <= 1 << 36 and coverage <= 1 << 36
      coverage += weight
      for channel in 0..3 { colors[channel] += weight * sample(pixel, channel) }
    }
  }

  if coverage == 0 { return first }
  rgba(
    rounded(colors[0], coverage),
    rounded(colors[1], coverage),
    rounded(colors[2], coverage),
    rounded(coverage, source.pixels.size),
  )
}

fn rounded(total: Int, weight: Int) -> u8 {
  proved require 0 < weight < 1 << 32, 0 <= total <= 255 * weight
  claim never panics

  u8((total + weight / 2) / weight)
}
