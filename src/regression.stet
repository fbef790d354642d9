// Learns a linear formula for a value from its clues, by recursive least squares.
//
// It needs only about as many samples as it has clues, which suits a small picture. So it soon
// finds a theme's tint or gray formula, and how much an artist has sharpened a scaled edge.

import random
import ./mixer

pub const clue_count = 16

pub type Clues = [F32; clue_count]

// `doubt` is the covariance of the weights: how unsure it is of each, and of their combinations.
pub type Regression { weights: Clues, doubt: [Clues; clue_count] }

const first_doubt: F32 = 2.9

// Doubt grows by this much at each sample, so that the formula can change across the picture.
const drift: F32 = 0.00002

pub fn Regression.new() -> Regression {
  Regression { weights: [0.0; clue_count], doubt: diagonal(first_doubt) }
}

pub inline fn Regression.predict(self, clues: Clues) -> F32 { dot(@weights, clues) }

// `error` is the value less its prediction. A sample counts for less if its `noise` is high, which
// is the square of the error that was to be expected.
pub inline fn Regression.learn(edit self, clues: Clues, error: F32, noise: F32) {
  var direction = [F32(0); clue_count]
  for i in 0..clue_count {
    for k in 0..clue_count { direction[k] += @doubt[i][k] * clues[i] }
  }

  // Rounding can leave the doubt in some direction below zero, from where it would run away.
  spread = dot(direction, clues)
  if not (spread >= 0.0) {
    @doubt = diagonal(first_doubt)
    return
  }

  scale = 1.0 / (spread + noise).sqrt()
  for k in 0..clue_count { direction[k] *= scale }
  for k in 0..clue_count { @weights[k] += direction[k] * (error * scale) }
  for i in 0..clue_count {
    for k in 0..clue_count { @doubt[i][k] -= direction[i] * direction[k] - drifts[i][k] }
  }
}

const drifts: [Clues; clue_count] = diagonal(drift)

fn diagonal(value: F32) -> [Clues; clue_count] {
  var rows = [[F32(0); clue_count]; clue_count]
  for i in 0..clue_count { rows[i][i] = value }
  rows
}

inline fn dot(a: Clues, b: Clues) -> F32 {
  var sums = [F32(0); 8]
  for k in 0..8 { sums[k] = a[k] * b[k] + a[k + 8] * b[k + 8] }
  mixer.total(sums)
}

test "it finds a formula from a few samples, and keeps to it" {
  var regression = Regression(), rng = random.new(1)
  for round in 0..2000 {
    var clues = [F32(0); clue_count]
    for edit clue in clues { clue = F32(rng.below(511) - 255) }
    clues[15] = clues[14]  // Clues often repeat each other, which is where rounding does harm.
    error = 0.3 * clues[0] + 0.6 * clues[1] - clues[15] - regression.predict(clues)
    if round >= 20 { expect error.abs() < 1.0 }
    regression.learn(clues, error, 0.5)
  }
}

test "doubt that has gone below zero starts again" {
  var regression = Regression { weights: [0.0; clue_count], doubt: diagonal(-1.0) }
  regression.learn([1.0; clue_count], 5.0, 1.0)
  expect regression == Regression()
}
