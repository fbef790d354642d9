// Codes one channel of one pixel, given several forecasts of it.
//
// The value is found by yes-or-no questions: is it the likeliest value, is it above that, is it
// within the next few, and so on. Each forecast is a bell curve, which gives odds for each answer.
// The log odds are weighed and added, and the weights learn from every answer. So a forecast with a
// narrow curve can name one exact value, while the others cover the values around it.
import ./odds
import ./range_coder { Coder }

pub const lanes = 8

// A number for each forecast.
pub type Row = [F32; lanes]

// Each curve has its peak at a value, and its spread is about the error that's expected.
pub data Forecasts { values: Row, spreads: Row }

// Each kind of question has its own weights.
table Question {
  is_exact
  is_above
  is_near
  is_in_half
}

pub type Mixer { weights: [Row; 4], biases: [F32; 4] = first_biases }

const first_biases: [F32; 4] = [1.2, 0.0, 1.6, 0.4]
const learning_rate: F32 = 0.004
const bias_rate: F32 = 0.068

// Every value gets this much more than its curve gives it, so that a forecast which has missed has
// no opinion on the questions that follow.
const least_mass: F32 = 0.000026

pub fn Mixer.new(weights: Row) -> Mixer { Mixer { weights: [weights; 4] } }

// A place just below a value, with each curve's area up to there. The areas go from -1 to 1.
data Cut { value: Int, areas: Row }

inline fn Forecasts.cut_below(self, value: Int) -> Cut {
  // What a curve has beyond either end of the range belongs to the value at that end.
  edge: F32 = if value <= 0 { -1.0e9 } else if value > 255 { 1.0e9 } else { F32(value) - 0.5 }
  var areas = [F32(0); lanes]
  for k in 0..lanes {
    distance = edge - @values[k]
    areas[k] = distance / (distance * distance + @spreads[k] * @spreads[k]).sqrt()
  }

  Cut { value, areas }
}

inline fn mass_between(low: Cut, high: Cut) -> Row {
  least = F32(high.value - low.value) * least_mass
  var masses = [F32(0); lanes]
  for k in 0..lanes { masses[k] = high.areas[k] - low.areas[k] + least }
  masses
}

// Codes `actual` and returns it. A decoder ignores `actual`, and returns the value that it reads.
// The questions begin at `likeliest`, and move away from it by steps that begin at `first_step`.
pub inline fn Mixer.code<C: Coder>(
  edit self,
  edit coder: C,
  actual: u8,
  forecasts: Forecasts,
  likeliest: u8,
  first_step: Int,
) -> u8 {
  require 1 <= first_step <= 256

  (bottom, top) = (forecasts.cut_below(0), forecasts.cut_below(256))
  (before, after) = (forecasts.cut_below(likeliest), forecasts.cut_below(Int(likeliest) + 1))
  (below, above) = (mass_between(bottom, before), mass_between(after, top))
  var elsewhere = [F32(0); lanes]
  for k in 0..lanes { elsewhere[k] = below[k] + above[k] }
  if @ask(edit coder, :is_exact, actual == likeliest, mass_between(before, after), elsewhere) {
    return likeliest
  }

  is_above = likeliest == 0
    or (likeliest < 255 and @ask(edit coder, :is_above, actual > likeliest, above, below))

  // The value lies between these two cuts.
  var low = if is_above { after } else { bottom }, high = if is_above { top } else { before }
  var step = first_step, question = Question.is_near
  while high.value - low.value > 1 {
    half = (high.value - low.value) / 2
    if step >= half { (step, question) = (half, :is_in_half) }
    cut = forecasts.cut_below(if is_above { low.value + step } else { high.value - step })
    (lower, upper) = (mass_between(low, cut), mass_between(cut, high))
    is_nearer = @ask(
      edit coder,
      question,
      (actual < cut.value) == is_above,
      if is_above { lower } else { upper },
      if is_above { upper } else { lower },
    )

    if is_nearer == is_above { high = cut } else { low = cut }
    step *= 2
  }

  u8(low.value)
}

inline fn Mixer.ask<C: Coder>(
  edit self,
  edit coder: C,
  question: Question,
  truth: Bool,
  mass_for: Row,
  mass_against: Row,
) -> Bool {
  edit weights = @weights[Int(question)]
  var opinions = [F32(0); lanes], votes = [F32(0); lanes]
  for k in 0..lanes { opinions[k] = odds.rough_log(mass_for[k] / mass_against[k]) }
  for k in 0..lanes { votes[k] = opinions[k] * weights[k] }
  chance = odds.chance_of(total(votes) + @biases[Int(question)])
  answer = coder.code(truth, chance)
  surprise = odds.surprise(answer, chance)
  for k in 0..lanes { weights[k] += opinions[k] * (surprise * learning_rate) }
  @biases[Int(question)] += surprise * bias_rate
  answer
}

pub inline fn total(row: Row) -> F32 {
  ((row[0] + row[4]) + (row[2] + row[6])) + ((row[1] + row[5]) + (row[3] + row[7]))
}
