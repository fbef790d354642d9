// Reads what a pixel's surroundings say about one of its channels.
import ./canvas { Behind, View }
import ./picture { Channel, Pixel, alpha, blue, green, red, sample }
import ./regression { Clues }

// What the pixel's earlier channels have shown. They're coded as alpha, green, red and blue.
pub data Earlier {
  known: Pixel = 0,

  // By channel, how far the value was from its base, and from the regression's forecast.
  steps: [F32; 4] = [0.0; 4],
  misses: [F32; 4] = [0.0; 4],
}

pub const rule_count = 6

// `base` is the average of the pixels to the left and above, and the regression corrects that.
// `rules` are forecasts that need no learning.
pub data Reading { base: F32, clues: Clues, rules: [F32; rule_count] }

pub inline fn read(view: View, channel: Channel, earlier: Earlier) -> Reading {
  own = levels(view.own, channel)
  guide = levels(view.guide, channel)
  here = level(view.guide_here, channel)
  (right, below) = (level(view.guide_right, channel), level(view.guide_below, channel))
  base = own.base()

  // This is the pixel along the edge, if there's a level or upright one.
  median = own.slope().clamp(min(own.left, own.above), max(own.left, own.above))

  // A theme may mix the channels, so a color is also told how the guide's other two change.
  (second, third) = match channel {
    0 => (green, blue)
    1 => (red, blue)
    else => (green, red)
  }

  special: [F32; 6] = if channel == alpha {
    [right - here, below - here, guide.above_right - guide.base(), base - 128.0, 32.0, 0.0]
  } else {
    [
      level(view.guide_here, second) - levels(view.guide, second).base(),
      level(view.guide_here, third) - levels(view.guide, third).base(),
      earlier.steps[green],
      earlier.misses[green],
      if channel == blue { earlier.steps[red] } else { right + below - 2.0 * here },
      if channel == blue { earlier.misses[red] } else { earlier.steps[alpha] },
    ]
  }

  clues: Clues = [
    own.left - own.above,
    own.above_left - base,
    own.above_right - base,
    own.far_left - own.left,
    own.far_above - own.above,
    median - base,
    here - guide.base(),
    here - base,
    guide.left - guide.above,
    guide.above_left - guide.base(),
    special[0],
    special[1],
    special[2],
    special[3],
    special[4],
    special[5],
  ]

  follows_guide = base + here - guide.base()
  if channel == alpha or channel == green {
    rules = [own.left, own.above, own.slope(), here, follows_guide, own.above_right]
    return Reading { base, clues, rules }
  }

  // Red and blue tend to miss as green did, so these rules are corrected by that.
  (greens, known) = (levels(view.own, green), level(earlier.known, green))
  rules = [
    own.left + known - greens.left,
    own.above + known - greens.above,
    own.slope() + known - greens.slope(),
    here + known - level(view.guide_here, green),
    follows_guide,
    median,
  ]

  Reading { base, clues, rules }
}

// One channel of the neighbors.
data Levels {
  left: F32,
  above: F32,
  above_left: F32,
  above_right: F32,
  far_left: F32,
  far_above: F32,
}

inline fn Levels.base(self) -> F32 { (@left + @above) * 0.5 }
inline fn Levels.slope(self) -> F32 { @left + @above - @above_left }

inline fn level(pixel: Pixel, channel: Channel) -> F32 { F32(sample(pixel, channel)) }

inline fn levels(behind: Behind, channel: Channel) -> Levels {
  Levels {
    left: level(behind.left, channel),
    above: level(behind.above, channel),
    above_left: level(behind.above_left, channel),
    above_right: level(behind.above_right, channel),
    far_left: level(behind.far_left, channel),
    far_above: level(behind.far_above, channel),
  }
}

// A transparent pixel's color says nothing about its neighbors. So for coding a color, each is
// replaced by a nearby pixel that shows.
pub fn without_holes(view: View) -> View {
  guide = filled_in(view.guide, view.guide_here)
  guide_here = shown_or(view.guide_here, guide.above)
  View {
    ..view,
    own: filled_in(view.own, view.guide_here),
    guide,
    guide_here,
    guide_right: shown_or(view.guide_right, guide_here),
    guide_below: shown_or(view.guide_below, guide_here),
  }
}

inline fn filled_in(behind: Behind, last_resort: Pixel) -> Behind {
  diagonal = shown_or(behind.above_right, shown_or(behind.above_left, last_resort))
  above = shown_or(behind.above, shown_or(behind.left, diagonal))
  left = shown_or(behind.left, above)
  Behind {
    left,
    above,
    above_left: shown_or(behind.above_left, left),
    above_right: shown_or(behind.above_right, above),
    far_left: shown_or(behind.far_left, left),
    far_above: shown_or(behind.far_above, above),
  }
}

inline fn shown_or(pixel: Pixel, other: Pixel) -> Pixel {
  if sample(pixel, alpha) == 0 { other } else { pixel }
}
