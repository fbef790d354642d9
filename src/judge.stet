// Codes yes-or-no answers, and learns which circumstances make a yes likely.
//
// The caller describes each question in n aspects, each a number below 256. Every value of every
// aspect has a weight, and the answer's log odds are the sum of those. So what's learned from one
// aspect carries over to new combinations, which matters in a picture of a few hundred pixels.
import ./odds
import ./range_coder { Coder }

const aspect_size = 256

// A weight moves less as it gathers evidence, but never stops.
data Weight { log_odds: F32 = 0.0, evidence: F32 = 0.67 }

const learning_rate: F32 = 0.6
const max_evidence: F32 = 2.4

pub type Judge<n> { weights: [[Weight; aspect_size]; n] }

pub fn Judge.new<n>() -> Judge<n> { Judge { weights: [[Weight {}; aspect_size]; n] } }

// Codes `truth`, which a decoder ignores, and returns it. `hunch` is the log odds to start from.
pub inline fn Judge.code<n, C: Coder>(
  edit self,
  edit coder: C,
  truth: Bool,
  aspects: [Int; n],
  hunch: F32,
) -> Bool {
  proved require every aspect in aspects { 0 <= aspect < aspect_size }

  var log_odds = hunch
  for k in 0..n { log_odds += @weights[k][aspects[k]].log_odds }
  chance = odds.chance_of(log_odds)
  answer = coder.code(truth, chance)
  surprise = odds.surprise(answer, chance)
  for k in 0..n {
    edit weight = @weights[k][aspects[k]]
    weight.log_odds += surprise * learning_rate / weight.evidence
    weight.evidence = min(weight.evidence + surprise * surprise * 0.5, max_evidence)
  }

  answer
}

// Packs flags into a number, for an aspect.
pub inline fn bits_of<n>(flags: [Bool; n]) -> Int {
  require n <= 8
  claim 0 <= result < 1 << n

  var bits = 0
  for at, flag in flags {
    invariant 0 <= bits < 1 << at

    bits = 2 * bits + Int(flag)
  }

  bits
}

test "it learns the one aspect that decides the answer" {
  var judge = Judge<2>.new(), encoder = range_coder.Encoder()
  for i in 0..1000 {
    _ = judge.code(edit encoder, i % 3 == 0, [i % 3, i % 101], 0.0)
  }

  // These answers would take 115 bytes if that aspect were ignored. Learning it takes about 11.
  expect encoder.finish().size < 15
}
