// Guesses a pixel's alpha, or its color, as a whole. Icons use the same few values over and over.
//
// This is where color substitutions are learned. A table remembers what each of the guide's colors
// last became, so a theme pays for a new color once, and the table itself is never stored.
import ./canvas { View }
import ./judge { Judge, bits_of }
import ./picture { Pixel, Side }
import ./range_coder { Coder }

// The part of a pixel that's guessed. Alpha is coded first.
pub table Part | mask: Pixel {
  alpha        | 0xff00_0000
  color        | 0x00ff_ffff
}

// Where a guess comes from, in the order that they're tried. The first three are remembered.
// A source adds its `hunch` to the log odds of its guess.
table Source   | hunch: F32 {
  substitution | 2.4  // what this value in the guide became
  pattern      | 0.4  // what followed these neighbors
  companion    | 1.0  // the color that went with this alpha, or the alpha with this guide pixel
  guide        | 2.4
  left         | 0.6
  above        | 0.2
  above_right  | 1.0
}

const source_count = 7
const memory_count = 3

// A set of sources, with a bit for each.
type Sources = u8

inline fn has(sources: Sources, source: Source) -> Bool { (sources >> Int(source)) & 1 == 1 }

const source_hunches: List<F32> = List.filled_by(1 << source_count, sources => {
  Source.all.filter(source => has(u8(sources), source)).sum(source => source.hunch)
})

// `streak` counts the times in a row that the key has gone with this value, and is 0 if it's
// unused.
data Slot { key: u32 = 0, value: Pixel = 0, streak: u8 = 0 }

const max_streak = 3
const max_slot_bits = 14

pub type Recall {
  part: Part,
  slot_bits: Int,
  slots: List<Slot>,
  judge: Judge<6>,

  // Which sources were right at the last pixel in each column. Column x is at x + 1.
  were_right: List<Sources>,
}
  claim 1 <= @slot_bits <= max_slot_bits and @slots.size == memory_count << @slot_bits
  claim every slot in @slots { slot.streak <= max_streak }

pub spec fn Recall.width(self) -> Int { @were_right.size - 1 }

pub fn Recall.new(part: Part, width: Side, height: Side) -> Recall {
  slot_bits = min(u64(width * height).bit_width(), max_slot_bits)
  Recall {
    part,
    slot_bits,
    slots: List.filled(memory_count << slot_bits, Slot {}),
    judge: Judge(),
    were_right: List.filled(width + 1, 0xff),
  }
}

// Codes this part of `actual`, which a decoder ignores, and returns it. `opacity` is the pixel's
// alpha, once that's known. If every guess is wrong, it's left to `spell_out`.
pub inline fn Recall.code<C: Coder>(
  edit self,
  edit coder: C,
  actual: Pixel,
  view: View,
  opacity: u8,
  spell_out: fn(edit C) -> Pixel,
) -> Pixel {
  proved require view.x < @width()
  claim @width() == (old self).width()

  mask = @part.mask
  (guide, left, above) = (view.guide_here & mask, view.own.left & mask, view.own.above & mask)
  (above_left, above_right) = (view.own.above_left & mask, view.own.above_right & mask)

  // A color that's hidden has substitutions of its own.
  keys: [u32; memory_count] = [
    if opacity == 0 { guide | ~mask } else { guide },
    mix(mix(left, above), above_left),
    if @part is :alpha { view.guide_here } else { u32(opacity) },
  ]

  var guesses: [Pixel; source_count] = [0, 0, 0, guide, left, above, above_right]
  var untried: Sources = 0b111_1000, streaks = [0; source_count]
  for memory, key in keys {
    slot = @slots[@slot_for(memory, key)]
    if slot.streak == 0 or slot.key != key { continue }
    (guesses[memory], streaks[memory]) = (slot.value, slot.streak)
    untried |= u8(1) << memory
  }

  own_edges = bits_of([
    left == above_left,
    above == above_left,
    above == above_right,
    left == view.own.far_left & mask,
  ])
  guide_edges = bits_of([guide == view.guide.left & mask, guide == view.guide.above & mask])
  (right_at_left, right_above) = (@were_right[view.x], @were_right[view.x + 1])
  var found: Pixel? = none, misses = 0
  while untried != 0 and found is none {
    invariant untried < 1 << source_count
      and 0 <= misses
      and misses + untried.count_ones() <= source_count
    invariant every streak in streaks { 0 <= streak <= max_streak }

    first = untried.trailing_zeros()
    prove first < source_count and misses < source_count
    guess = guesses[first]
    backers = sources_of(guess, guesses) & untried
    untried &= ~backers

    (proven_at_left, proven_above) = (backers & right_at_left, backers & right_above)
    record = min(proven_at_left.count_ones(), 3) * 4 + min(proven_above.count_ones(), 3)
    continues = bits_of([guess == left, guess == above])
    from_guide = bits_of([has(backers, :substitution), has(backers, :guide)])
    shown = if @part is :alpha { guess >> 24 } else { u32(opacity) }
    aspects = [
      Int(backers),
      (own_edges * 4 + continues) * 4 + min(misses, 3),
      ((guide_edges * 4 + continues) * 4 + from_guide) * 4 + streaks[Int(Source.substitution)],
      record * 8 + first,
      (Int(backers % 8) * 4 + streaks[first]) * 8
        + bits_of([shown == 0, shown == 255, misses == 0]),
      bits_of([
        right_at_left == 0,
        right_above == 0,
        has(proven_at_left, :substitution),
        has(proven_above, :substitution),
        has(proven_at_left, :guide),
        has(proven_above, :guide),
        misses == 0,
      ]),
    ]

    // This is what's true of icons in general, so the judge only has to learn how this one differs.
    hunch = source_hunches[backers]
      + F32(proven_at_left.count_ones() + proven_above.count_ones()) * 0.1
      + F32(streaks[first]) * 0.3
      + F32(Int(guess == left and above == above_left)) * 0.8
      + F32(Int(guess == above and left == above_left)) * 0.4
      + F32(Int(has(proven_at_left & proven_above, :substitution))) * 0.9
      + F32(Int(@part is :alpha and (shown == 0 or shown == 255))) * 0.5
      + F32(misses) * 0.1
      - 4.0
    if @judge.code(edit coder, actual & mask == guess, aspects, hunch) { found = guess }
    misses += 1
  }

  value = found else spell_out(edit coder)
  @were_right[view.x + 1] = sources_of(value, guesses)
  for memory, key in keys {
    edit slot = @slots[@slot_for(memory, key)]
    is_same = slot.key == key and slot.value == value
    slot = Slot { key, value, streak: if is_same { min(slot.streak + 1, max_streak) } else { 1 } }
  }

  value
}

inline fn sources_of(value: Pixel, guesses: [Pixel; source_count]) -> Sources {
  var sources: Sources = 0
  for source, guess in guesses { sources |= u8(Int(guess == value)) << source }
  sources
}

inline fn Recall.slot_for(self, memory: Int, key: u32) -> Int {
  proved require 0 <= memory < memory_count
  claim 0 <= result < @slots.size

  (memory << @slot_bits) + (mix(key, 0) >> (32 - @slot_bits))
}

inline fn mix(a: u32, b: u32) -> u32 { ((a ^ (a >> 15)) *% 0x9e37_79b1) +% b }
