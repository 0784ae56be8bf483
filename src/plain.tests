// The slow and obvious versions, which keep no table and drop nothing.
import random
import ./float16 { decode }
import ./scorer { Score }
import ./trick { Trick }

pub fn score(trick: Trick, magic: u16) -> Score {
  var worst = -1.0, worst_input: u16 = 0
  for input in u16(0)..=0xffff {
    x = decode(input)
    if not (1.0 / 128.0 <= x < 128.0) { continue }
    accurate = x.pow(-1.0 / F64(trick.root))
    answer = decode(trick.apply(magic, input))
    error = if answer.is_finite() { (answer - accurate).abs() / accurate } else { F64.infinity() }
    if error > worst { (worst, worst_input) = (error, input) }
  }

  Score { magic, error: worst, worst_input }
}

// Of the constants with the least error, this returns the lowest.
pub fn winner(trick: Trick, low: u16, high: u16) -> Score {
  var best = score(trick, low)
  for magic in low..=high {
    candidate = score(trick, magic)
    if candidate.error < best.error { best = candidate }
  }

  best
}

// Generated roots are mostly tiny or huge, and generated constants mostly wild. This picks a root
// of any number of bits, and more often than not a constant that's close to its estimate.
pub fn any_trick_and_magic(seed: u64) -> (Trick, u16) {
  var rng = random.new(seed)
  bits = 1 + rng.below(if rng.below(4) == 0 { 62 } else { 13 })
  trick = Trick { root: 1 + rng.below(1 << bits), is_refined: rng.below(2) == 0 }
  spread = [16, 256, 4096, 65_536, 65_536][rng.below(5)]
  (trick, u16.wrap(trick.estimate() + rng.below(spread) - spread / 2))
}
