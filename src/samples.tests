// Pictures for the tests of several modules.
import random
import ./picture { Picture, Pixel, Plane, Side }

pub type SmallSide = Int where 1 <= it <= 9

// A small picture to generate. Its colors repeat, as they do in an icon, but form no shapes.
pub data Sketch { width: SmallSide, height: SmallSide, colors: List<Pixel>, seed: u8, is_deep: Bool }

pub fn Sketch.picture(self) -> Picture {
  var rng = random.new(@seed)
  plane = Plane.filled_by(@width, @height, (_, _) => {
    @colors.get(rng.below(@colors.size + 1)) else u32(rng.below(1 << 32))
  })

  Picture { plane, low_bytes: if @is_deep { noise(@width, @height, @seed).pixels } else { none } }
}

pub fn noise(width: Side, height: Side, seed: u8) -> Plane {
  var rng = random.new(seed)
  Plane.filled_by(width, height, (_, _) => u32(rng.below(1 << 32)))
}
