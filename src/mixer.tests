import random
import ./range_coder { Decoder, Encoder }

data Case { actual: u8, likeliest: u8, step: u8, values: [i16; lanes], spreads: [u8; lanes] }

fn Case.code<C: Coder>(self, edit mixer: Mixer, edit coder: C, actual: u8) -> u8 {
  var forecasts = Forecasts { values: [0.0; lanes], spreads: [0.0; lanes] }
  for k in 0..lanes {
    (forecasts.values[k], forecasts.spreads[k]) = (F32(@values[k]), F32(@spreads[k]))
  }

  mixer.code(edit coder, actual, forecasts, @likeliest, Int(@step) + 1)
}

fn encoded(cases: [Case]) -> List<u8> {
  var mixer = Mixer([0.125; lanes]), encoder = Encoder()
  for each_case in cases {
    _ = each_case.code(edit mixer, edit encoder, each_case.actual)
  }

  encoder.finish()
}

fn reads_back(cases: [Case]) -> Bool {
  bytes = encoded(cases)
  var mixer = Mixer([0.125; lanes]), decoder = Decoder(bytes)
  for each_case in cases {
    if each_case.code(edit mixer, edit decoder, 0) != each_case.actual { return false }
  }

  true
}

test "values read back, however bad the forecasts are" (cases: List<Case>) {
  expect reads_back(cases)
}

test "every value reads back, from either end of the range" {
  likeliest = each(u8(0), 1, 128, 254, 255)
  expect reads_back(List.filled_by(256, value => {
    Case { actual: u8(value), likeliest, step: 0, values: [100; lanes], spreads: [3; lanes] }
  }))
}

test "it learns which forecast to trust" {
  var rng = random.new(1)
  cases = List.filled_by(1000, _ => {
    var values = [i16(0); lanes]
    for edit value in values { value = i16(rng.below(256)) }
    Case { actual: u8(values[3]), likeliest: 128, step: 16, values, spreads: [1; lanes] }
  })

  expect encoded(cases).size < 250
}
