// A plane with a transparent margin, so that every pixel has neighbors on all sides.
import ./picture { Pixel, Plane, Side, is_within_limits }

const margin = 2

pub type Canvas { pub readonly width: Side, pub readonly height: Side, pixels: List<Pixel> }
  claim is_within_limits(@width, @height)
  claim @pixels.size == (@width + 2 * margin) * (@height + 2 * margin)

// The neighbors that come before a pixel, and so are known when it's decoded.
pub data Behind {
  left: Pixel,
  above: Pixel,
  above_left: Pixel,
  above_right: Pixel,
  far_left: Pixel,
  far_above: Pixel,
}

// All that may be used to predict a pixel. The guide is the parent picture, scaled to this one's
// size. It's known in full, so it shows an edge before the pixels on that edge are coded.
pub data View {
  x: Size,
  y: Size,
  own: Behind,
  guide: Behind,
  guide_here: Pixel,
  guide_right: Pixel,
  guide_below: Pixel,
}

pub fn Canvas.blank(width: Side, height: Side) -> Canvas {
  proved require is_within_limits(width, height)

  Canvas { width, height, pixels: List.filled((width + 2 * margin) * (height + 2 * margin), 0) }
}

pub fn Canvas.of(plane: Plane) -> Canvas {
  var canvas = Canvas.blank(plane.width, plane.height)
  for y in 0..plane.height {
    start = canvas.place(0, y)
    canvas.pixels[start..start + plane.width].copy_from(plane.pixels.chunk(y, plane.width))
  }

  canvas
}

pub fn Canvas.plane(self) -> Plane { Plane.filled_by(@width, @height, (x, y) => @pixel(x, y)) }

pub inline fn Canvas.pixel(self, x: Int, y: Int) -> Pixel { @pixels[@place(x, y)] }
pub inline fn Canvas.set(edit self, x: Int, y: Int, pixel: Pixel) { @pixels[@place(x, y)] = pixel }

pub inline fn Canvas.view(self, guide: Canvas, x: Size, y: Size) -> View {
  View {
    x,
    y,
    own: @behind(x, y),
    guide: guide.behind(x, y),
    guide_here: guide.pixel(x, y),
    guide_right: guide.pixel(x + 1, y),
    guide_below: guide.pixel(x, y + 1),
  }
}

inline fn Canvas.behind(self, x: Int, y: Int) -> Behind {
  Behind {
    left: @pixel(x - 1, y),
    above: @pixel(x, y - 1),
    above_left: @pixel(x - 1, y - 1),
    above_right: @pixel(x + 1, y - 1),
    far_left: @pixel(x - 2, y),
    far_above: @pixel(x, y - 2),
  }
}

inline fn Canvas.place(self, x: Int, y: Int) -> Int {
  (y + margin) * (@width + 2 * margin) + x + margin
}
