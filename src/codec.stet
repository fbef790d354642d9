// Codes a picture, alone or as it differs from a parent.
//
// The models start afresh for each picture. So a body depends only on its picture and its parent's
// pixels, and a link costs the same whichever other links are chosen.
import ./canvas { Canvas }
import ./flat { Flats }
import ./model { Model }
import ./picture { Picture, Plane, Shape, is_within_limits }
import ./range_coder { Coder, Decoder, Encoder, certain }
import ./scale

// A body is padded to this, so that a file's size limits how many pixels it can ask a decoder for.
const max_pixels_per_byte = 1 << 14

pub fn min_body_size(shape: Shape) -> Size { shape.width * shape.height / max_pixels_per_byte }

pub fn encode(picture: Picture, parent: read Picture?) -> List<u8> {
  plane = picture.plane
  var encoder = Encoder(), canvas = Canvas.of(plane)
  code_plane(edit encoder, edit canvas, guide_for(picture.shape(), parent))
  if picture.low_bytes is some(low_bytes) {
    canvas = Canvas.of(Plane { width: plane.width, height: plane.height, pixels: low_bytes })
    code_plane(edit encoder, edit canvas, low_guide_for(plane, parent))
  }

  var body = encoder.finish()
  body.grow_to(max(body.size, min_body_size(picture.shape())), 0)
  body
}

// Any bytes decode to some picture of that shape, so it's for the caller to notice damage.
pub fn decode(body: [u8], shape: Shape, parent: read Picture?) -> Picture {
  proved require is_within_limits(shape.width, shape.height)
  claim never panics
  claim result.shape() == shape

  var decoder = Decoder(body), canvas = Canvas.blank(shape.width, shape.height)
  code_plane(edit decoder, edit canvas, guide_for(shape, parent))
  plane = canvas.plane()
  if not shape.is_deep { return Picture { plane } }
  code_plane(edit decoder, edit canvas, low_guide_for(plane, parent))
  Picture { plane, low_bytes: canvas.plane().pixels }
}

fn guide_for(shape: Shape, parent: read Picture?) -> Canvas {
  source = parent else return Canvas.blank(shape.width, shape.height)
  Canvas.of(scale.resized(source.plane, shape.width, shape.height))
}

// Where the high bytes are the parent's, the low ones probably are too. Elsewhere they may repeat
// the high ones, as they do in a picture that was drawn with 8 bits.
fn low_guide_for(high: Plane, parent: read Picture?) -> Canvas {
  var guide = copy high
  if parent is some(source) and source.low_bytes is some(low) and low.size == high.pixels.size {
    for at, pixel in source.plane.pixels {
      if pixel == high.pixels[at] { guide.pixels[at] = low[at] }
    }
  }

  Canvas.of(guide)
}

// An encoder writes the canvas's pixels, and a decoder replaces them with those that it reads.
fn code_plane<C: Coder>(edit coder: C, edit canvas: Canvas, guide: Canvas) {
  proved require guide.width == canvas.width and guide.height == canvas.height
  claim never panics
  claim canvas.width == guide.width and canvas.height == guide.height

  // A plane that's just its guide takes this one bit, which is coded as no bytes.
  if coder.code(canvas == guide, certain / 16) {
    canvas = guide
    return
  }

  var model = Model(canvas.width, canvas.height), flats = Flats()
  for y in 0..canvas.height {
    invariant model.width() == canvas.width and flats.has_seen_at_most(y * canvas.width)

    for x in 0..canvas.width {
      invariant model.width() == canvas.width and flats.has_seen_at_most(y * canvas.width + x)

      pixel = flats.code(edit coder, canvas, guide, x, y) else {
        model.code(edit coder, canvas.pixel(x, y), canvas.view(guide, x, y))
      }

      canvas.set(x, y, pixel)
    }
  }
}
