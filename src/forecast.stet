// Codes one channel of a pixel, from its neighbors and from the guide.
//
// Several rules each forecast the value. One that follows an edge has small errors along it, and
// one that crosses it has large ones, so each is trusted by how it did at the nearest pixels.
import ./canvas { View }
import ./clues { Earlier, rule_count }
import ./mixer { Forecasts, Mixer, Row, lanes, total }
import ./picture { Channel, Pixel, Side, alpha, green, sample }
import ./range_coder { Coder }
import ./regression { Regression }

// The forecasts are the fixed rules, and then these two.
const remembered = rule_count
const fitted = rule_count + 1

// The errors that the forecasts last made in a column, and the row where they made them.
data Trace { errors: Row = [0.0; lanes], y: Int = -100 }

// What one channel's forecaster passes to the next. `surprises` says how much larger each
// forecast's error was than expected, since an edge shows in all the colors at once.
pub data Progress { earlier: Earlier, surprises: Row = [1.0; lanes] }

// The fractions in this file, and in the other models, were tuned on real icons. They decide how
// small a body is, but any values would decode exactly.
const edge_spread: F32 = 2.3
const first_weights: Row = [0.02, 0.02, 0.06, 0.18, 0.1, 0.02, 0.02, 0.32]
const memory_bits = 10

pub type Forecaster {
  channel: Channel,

  // Smooth areas and edges each have a mixer.
  mixers: [Mixer; 2] = [Mixer(first_weights); 2],
  regression: Regression = Regression(),
  usual_errors: Row = [7.0; lanes],
  traces: List<Trace>,  // Column x is at x + 1, with a spare at each end.

  // The value that last went with the pixel's earlier colors, or failing those, with the guide.
  memory: [u8; 1 << memory_bits] = [0; 1 << memory_bits],
}
  claim every trace in @traces { -100 <= trace.y <= Size.largest() }

pub spec fn Forecaster.width(self) -> Int { @traces.size - 2 }

pub fn Forecaster.new(channel: Channel, width: Side) -> Forecaster {
  Forecaster { channel, traces: List.filled(width + 2, Trace {}) }
}

// Codes this channel of `actual`, which a decoder ignores, and adds it to `progress`.
pub simd fn Forecaster.code<C: Coder>(
  edit self,
  edit coder: C,
  actual: Pixel,
  view: View,
  edit progress: Progress,
) {
  require view.x + 2 < @traces.size
  claim never panics
  claim @width() == (old self).width()

  channel = @channel
  reading = clues.read(view, channel, progress.earlier)
  estimate = reading.base + @regression.predict(reading.clues)
  slot = memory_slot(channel, view.guide_here, progress.earlier.known)
  var values = [F32(0); lanes]
  for k in 0..rule_count { values[k] = reading.rules[k] }
  values[remembered] = F32(@memory[slot])
  values[fitted] = estimate.clamp(0.0, 255.0)

  expected = @expected_errors(view.x, view.y)
  var spreads = [F32(0); lanes]
  for k in 0..lanes {
    spreads[k] = expected[k] * progress.surprises[k] * 0.53 + 0.1
  }

  spread = spreads[fitted]
  value = @mixers[Int(spread > edge_spread)].code(
    edit coder,
    sample(actual, channel),
    Forecasts { values, spreads },
    likeliest(values, spreads),
    (spread * 8.0).to_int_clamped(1, 32),
  )

  var errors = [F32(0); lanes]
  for k in 0..lanes { errors[k] = (values[k] - F32(value)).abs() }
  for k in 0..lanes { @usual_errors[k] += (errors[k] - @usual_errors[k]) * 0.5 }
  @traces[view.x + 1] = Trace { errors, y: view.y }
  @memory[slot] = value

  // Counting the miss itself as noise keeps one stray pixel from spoiling the formula.
  miss = F32(value) - estimate
  @regression.learn(reading.clues, miss, 13.0 + spread * spread * 1.1 + miss * miss * 0.15)

  progress.earlier.known |= u32(value) << (8 * channel)
  progress.earlier.steps[channel] = F32(value) - reading.base
  progress.earlier.misses[channel] = miss
  for k in 0..lanes {
    progress.surprises[k] = ((errors[k] + 1.0) / (expected[k] + 1.0)).sqrt()
  }
}

inline fn memory_slot(channel: Channel, guide: Pixel, known: Pixel) -> Int {
  key = if channel == alpha {
    guide >> 24
  } else if channel == green {
    guide <<% 8
  } else {
    known <<% 8
  }

  (key *% 0x9e37_79b1) >> (32 - memory_bits)
}

// An average in which the surest forecasts count for most.
inline fn likeliest(values: Row, spreads: Row) -> u8 {
  var trust = [F32(0); lanes], shares = [F32(0); lanes]
  for k in 0..lanes { trust[k] = 1.0 / (spreads[k] * spreads[k] * spreads[k]) }
  for k in 0..lanes { shares[k] = trust[k] * values[k] }
  u8((total(shares) / total(trust) + 0.5).to_int_clamped(0, 255))
}

// Averages the errors in the three nearest columns, with the closest counting for most.
inline fn Forecaster.expected_errors(self, x: Size, y: Size) -> Row {
  var sums = [F32(0); lanes], total_weight: F32 = 0.3
  for k in 0..lanes { sums[k] = @usual_errors[k] * total_weight }
  for offset in 0..3 {
    nearby = @traces[x + offset]
    (across, up) = (F32(offset - 1), F32(y - nearby.y))
    weight = 1.0 / (across * across + up * up)
    for k in 0..lanes { sums[k] += nearby.errors[k] * weight }
    total_weight += weight
  }

  for k in 0..lanes { sums[k] = sums[k] / total_weight }
  sums
}
