// Converts between chances and log odds, in which opinions can be weighed and added. Logs are in
// base 2.
//
// An encoder and a decoder have to agree to the last bit, even on different machines. So all the
// models keep to the float operations that IEEE 754 defines exactly, and don't call `exp` or `ln`.
import ./range_coder { Chance, certain }

const max_log_odds = 16
const steps_per_unit = 32
const middle = max_log_odds * steps_per_unit

const chances: [u16; 2 * middle + 1] = chance_table()

fn chance_table() -> [u16; 2 * middle + 1] {
  step = F64(2).sqrt().sqrt().sqrt().sqrt().sqrt()
  var entries = [u16(0); 2 * middle + 1], odds = 1.0 / F64(1 << max_log_odds)
  for edit entry in entries {
    entry = u16((F64(certain) * odds / (1.0 + odds) + 0.5).to_int_clamped(1, certain - 1))
    odds *= step
  }

  entries
}

pub inline fn chance_of(log_odds: F32) -> Chance {
  index = (log_odds * F32(steps_per_unit) + (F32(middle) + 0.5)).to_int_clamped(0, 2 * middle)
  Chance(chances[index])
}

// How wrong a chance turned out to be, from -1 to 1. It's positive if the bit was true.
pub inline fn surprise(bit: Bool, chance: Chance) -> F32 {
  F32(Int(bit) * certain - chance) * (1.0 / F32(certain))
}

// For a positive x, this is within 0.01 of its log, and vectorizes.
pub inline fn rough_log(x: F32) -> F32 {
  bits = i32.wrap(x.bits())
  fraction = F32(bits & 0x7f_ffff) * (1.0 / F32(1 << 23))
  F32((bits >> 23) - 127) + fraction + 0.3466 * fraction * (1.0 - fraction)
}

test chance_of {
  0.0     => 32_768
  2.0     => 52_429
  -1.0    => 21_845
  1000.0  => 65_535
  -1000.0 => 1
}

test "rough_log is close" (n: u32) {
  x = (F32(n) + 1.0) / 65_536.0
  expect (rough_log(x) - x.log2()).abs() < 0.01
}
