// A binary arithmetic coder. A bit that was thought likely takes far less than a bit of output.
//
// The decoder reads zeros past the end of its input, so the encoder leaves off any zeros at the
// end. A true bit takes the low part of the range, so a run of true bits is coded as no bytes at
// all.

pub const certain = 1 << 16

// The chance that a bit is true, out of `certain`.
pub type Chance = Int where 0 < it < certain

// The range is topped up a byte at a time, to stay at least this large.
const min_range = 1 << 24

// A model that's written against this trait both encodes and decodes, so the two can't drift apart.
pub trait Coder {
  // An encoder writes `bit` and returns it. A decoder ignores it, and returns the bit that it
  // reads.
  code(edit self, bit: Bool, chance: Chance) -> Bool
}

pub type Encoder { low: u32 = 0, range: u32 = 0xffff_ffff, output: List<u8> = [] }

pub fn Encoder.new() -> Encoder { Encoder {} }

pub Encoder is Coder {
  fn code(edit self, bit: Bool, chance: Chance) -> Bool {
    split = true_part(@range, chance)
    if bit {
      @range = split
    } else {
      @raise_low(split)
      @range -= split
    }

    while @range < min_range {
      @output.push(u8(@low >> 24))
      @low = @low <<% 8
      @range <<= 8
    }

    bit
  }
}

fn Encoder.raise_low(edit self, amount: u32) {
  @low = @low +% amount
  if @low >= amount { return }

  // The sum wrapped, so carry into the bytes that are already written.
  for edit byte in reverse @output {
    byte = byte +% 1
    if byte != 0 { break }
  }
}

pub fn Encoder.finish(take self) -> List<u8> {
  // Any number in the range will do, so take the one that ends in the most zero bytes.
  to_zero = u32(0) -% @low
  @raise_low(if to_zero < @range { to_zero } else { to_zero % min_range })
  @output.push(u8(@low >> 24))
  while @output.last() == 0 { _ = @output.pop() }
  @output
}

// `offset` is how far the input's number is above the low end of the range.
pub type Decoder { input: [u8], at: Size = 0, offset: u32 = 0, range: u32 = 0xffff_ffff }
  claim @range >= min_range

pub fn Decoder.new(input: [u8]) -> Decoder {
  var decoder = Decoder { input }
  for _ in 0..4 { decoder.read_byte() }
  decoder
}

pub Decoder is Coder {
  fn code(edit self, _bit: Bool, chance: Chance) -> Bool {
    split = true_part(@range, chance)
    bit = @offset < split
    var range = split
    if not bit {
      @offset -= split
      range = @range - split
    }

    while range < min_range {
      invariant range > 0  // So each shift makes it larger.
      decreases min_range - range

      @read_byte()
      range <<= 8
    }

    @range = range
    bit
  }
}

fn Decoder.read_byte(edit self) {
  @offset = (@offset <<% 8) | u32(@input.get(@at) else 0)
  if @at < @input.size { @at += 1 }
}

fn true_part(range: u32, chance: Chance) -> u32 {
  // Either bit can be coded, however unlikely it was thought.
  claim if range >= min_range { 0 < result < range }

  u32(Int(range) * chance / certain)
}
