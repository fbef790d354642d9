// Codes the inside of a flat area. That's most of an icon, so each such pixel takes one quick bit.
import ./canvas { Canvas }
import ./judge { bits_of }
import ./picture { Pixel }
import ./range_coder { Coder, certain }

// How often the area went on, in thirds. It starts as if that had happened four times.
data Tally { repeats: Size = 12, total: Size = 13 }

pub type Flats { tallies: [Tally; 64] = [Tally {}; 64] }
  claim every tally in @tallies { tally.repeats < tally.total }

pub fn Flats.new() -> Flats { Flats {} }

pub spec fn Flats.has_seen_at_most(self, pixel_count: Int) -> Bool {
  every tally in @tallies { tally.total <= 13 + 3 * pixel_count }
}

// If the pixel's neighbors are all alike, codes whether it's the same as them, and returns it if
// so. A decoder ignores what the canvas has at that place.
pub inline fn Flats.code<C: Coder>(
  edit self,
  edit coder: C,
  canvas: Canvas,
  guide: Canvas,
  x: Size,
  y: Size,
) -> Pixel? {
  proved require guide.width == canvas.width and guide.height == canvas.height
  proved require x < canvas.width, y < canvas.height, @has_seen_at_most(y * canvas.width + x)
  claim never panics
  claim @has_seen_at_most(y * canvas.width + x + 1)

  (left, here) = (canvas.pixel(x - 1, y), guide.pixel(x, y))
  differences = (left ^ canvas.pixel(x - 2, y))
    | (left ^ canvas.pixel(x - 1, y - 1))
    | (left ^ canvas.pixel(x, y - 1))
    | (left ^ canvas.pixel(x + 1, y - 1))
    | (here ^ guide.pixel(x - 1, y))
  if differences != 0 { return none }

  edit tally = @tallies[
    bits_of([
      left == 0,
      left == here,
      left == canvas.pixel(x + 2, y - 1),
      here == guide.pixel(x, y - 1),
      here == guide.pixel(x + 1, y),
      here == guide.pixel(x, y + 1),
    ])
  ]

  chance = max(tally.repeats * certain / tally.total, 1)
  is_same = coder.code(canvas.pixel(x, y) == left, chance)
  tally.repeats += 3 * Int(is_same)
  tally.total += 3
  if is_same { left } else { none }
}
