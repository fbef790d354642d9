import random

fn encoded(bits: [(Bool, Chance)]) -> List<u8> {
  var encoder = Encoder()
  for (bit, chance) in bits { _ = encoder.code(bit, chance) }
  encoder.finish()
}

fn reads_back(bits: [(Bool, Chance)]) -> Bool {
  bytes = encoded(bits)
  var decoder = Decoder(bytes)
  for (bit, chance) in bits {
    if decoder.code(false, chance) != bit { return false }
  }

  true
}

test "decoding undoes encoding" (bits: List<(Bool, Chance)>) { expect reads_back(bits) }

test "long runs with extreme chances, which carry far, read back" (seed: u8) {
  var rng = random.new(seed)
  chances: [Chance; 5] = [1, 255, certain / 2, certain - 256, certain - 1]
  expect reads_back(List.filled_by(3000, _ => (rng.below(8) == 0, chances[rng.below(5)])))
}

test "true bits take no bytes" (chance: Chance) {
  expect encoded(List.filled(1000, (true, chance))).is_empty()
}

test "the size is within a byte of the information" {
  // One bit in 16 is false, which is 0.3373 bits each, or 674.6 bytes in all.
  bits = List.filled_by(16_000, i => (i % 16 != 0, Chance(certain / 16 * 15)))
  expect 674 <= encoded(bits).size <= 676
}
