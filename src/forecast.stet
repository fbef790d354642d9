// Codes one channel of a pixel, from its neighbors and from the guide.
//
// Several simple rules each forecast the value. One that follows an edge has small errors along it,
// and one that crosses it has large ones, so each is trusted by how it did at the nearest pixels.
import ./canvas { View }
import ./mixer { Forecasts, Mixer, Row, lanes, total }
import ./picture { Channel, Pixel, Side, sample }
import ./range_coder { Coder }

// The errors that the forecasts last made in a column, and the row where they made them.
data Trace { errors: Row = [0.0; lanes], y: Int = -100 }

pub type Forecaster {
  channel: Channel,
  mixer: Mixer = Mixer([0.15; lanes]),
  usual_errors: Row = [16.0; lanes],
  traces: List<Trace>,  // Column x is at x + 1, with a spare at each end.
}

pub fn Forecaster.new(channel: Channel, width: Side) -> Forecaster {
  Forecaster { channel, traces: List.filled(width + 2, Trace {}) }
}

// Codes this channel of `actual`, which a decoder ignores. Returns a pixel with just that channel.
pub simd fn Forecaster.code<C: Coder>(
  edit self,
  edit coder: C,
  actual: Pixel,
  view: View,
) -> Pixel {
  channel = @channel
  left = F32(sample(view.own.left, channel))
  above = F32(sample(view.own.above, channel))
  guide = F32(sample(view.guide_here, channel))
  values: Row = [
    left,
    above,
    F32(sample(view.own.above_right, channel)),
    left + above - F32(sample(view.own.above_left, channel)),
    guide,
    guide + left - F32(sample(view.guide.left, channel)),
    guide + above - F32(sample(view.guide.above, channel)),
    (left + above) * 0.5,
  ]

  spreads = @expected_errors(view.x, view.y)
  var trust = [F32(0); lanes], shares = [F32(0); lanes]
  for k in 0..lanes { trust[k] = 1.0 / (spreads[k] * spreads[k]) }
  for k in 0..lanes { shares[k] = trust[k] * values[k] }
  likeliest = u8((total(shares) / total(trust) + 0.5).to_int_clamped(0, 255))
  first_step = (1.0 / total(trust)).sqrt().to_int_clamped(1, 32)
  value = @mixer.code(
    edit coder,
    sample(actual, channel),
    Forecasts { values, spreads },
    likeliest,
    first_step,
  )

  var errors = [F32(0); lanes]
  for k in 0..lanes { errors[k] = (values[k] - F32(value)).abs() }
  for k in 0..lanes { @usual_errors[k] += (errors[k] - @usual_errors[k]) * 0.1 }
  @traces[view.x + 1] = Trace { errors, y: view.y }
  u32(value) << (8 * channel)
}

inline fn Forecaster.expected_errors(self, x: Size, y: Size) -> Row {
  var sums = [F32(0); lanes], total_weight: F32 = 0.3
  for k in 0..lanes { sums[k] = @usual_errors[k] * total_weight }
  for offset in 0..3 {
    nearby = @traces[x + offset]
    (across, up) = (F32(offset - 1), F32(y - nearby.y))
    weight = 1.0 / (across * across + up * up)
    for k in 0..lanes { sums[k] += nearby.errors[k] * weight }
    total_weight += weight
  }

  for k in 0..lanes { sums[k] = sums[k] / total_weight + 0.1 }
  sums
}
