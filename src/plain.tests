// The slow and obvious versions, which take no bounds and skip nothing on trust.
import random
import ./ball { Ball }
import ./float16 { Float }
import ./scorer { Score }
import ./trick { Trick }

fn error_at(trick: Trick, magic: u16, input: u16) -> F64 {
  accurate = trick.float.decode(input).pow(-1.0 / F64(trick.root))
  answer = trick.float.decode(trick.apply(magic, input))
  if answer.is_finite() { (answer - accurate).abs() / accurate } else { F64.infinity() }
}

table smallest_normal(float: Float) -> F64 {
  :invented => 1.0 / 128.0
  :half     => 0.00006103515625
  :bfloat16 => 1.1754943508222875e-38
}

pub fn score(trick: Trick, magic: u16) -> Score {
  var worst = -1.0, worst_input: u16 = 0
  for input in u16(0)..=0xffff {
    x = trick.float.decode(input)
    if not (smallest_normal(trick.float) <= x < F64.infinity()) { continue }
    error = error_at(trick, magic, input)
    if error > worst { (worst, worst_input) = (error, input) }
  }

  Score { magic, error: worst, worst_input }
}

// Of the constants with the least error, this returns the lowest.
pub fn winner(trick: Trick, low: u16, high: u16) -> Score {
  var best = score(trick, low)
  for magic in low..=high {
    candidate = score(trick, magic)
    if candidate.error < best.error { best = candidate }
  }

  best
}

// Lists the range from its low end in long strides, and then fills the gaps.
pub fn coarse_to_fine(low: u16, high: u16) -> List<u16> {
  ascending = List.filled_by(Int(high - low) + 1, offset => u16(low + offset))
  ascending.sorted_by(magic => -(magic - low).trailing_zeros())
}

// Returns the scores of the constants that are no worse than any before them, from coarse to fine.
// It tries each constant by itself, on each input in turn, until one drops it.
pub fn finishers(trick: Trick, low: u16, high: u16) -> List<Score> {
  var found = List<Score>(), best = F64.infinity(), suspect = trick.float.first_normal()
  for magic in coarse_to_fine(low, high) {
    if error_at(trick, magic, suspect) > best { continue }
    if first_input_over(best, trick, magic) is some(input) {
      suspect = input
    } else {
      finisher = score(trick, magic)
      best = finisher.error
      found.push(finisher)
    }
  }

  found
}

fn first_input_over(limit: F64, trick: Trick, magic: u16) -> u16? {
  for input in trick.float.first_normal()..=trick.float.last_normal() {
    if error_at(trick, magic, input) > limit { return input }
  }

  none
}

pub fn rows(lit: Ball) -> List<Text> {
  List.filled_by(ball.height, row => {
    var line = List.filled(ball.width, u8(0))
    lit.draw_row(row, edit line)
    line.into_text() else panic("a ball is ASCII")
  })
}

// Generated roots are mostly tiny or huge, and generated constants mostly wild. This picks a root
// of any number of bits, and more often than not a constant that's close to its estimate.
pub fn any_trick_and_magic(seed: u64, float: Float) -> (Trick, u16) {
  var rng = random.new(seed)
  bits = 1 + rng.below(if rng.below(4) == 0 { 62 } else { 13 })
  trick = Trick { root: 1 + rng.below(1 << bits), is_refined: rng.below(2) == 0, float }
  spread = [16, float.octave() / 8, float.octave() * 2, 65_536, 65_536][rng.below(5)]
  (trick, u16.wrap(trick.estimate() + rng.below(spread) - spread / 2))
}

// Turns a generated number into the bits of a positive normal.
pub fn normal_at(float: Float, position: u16) -> u16 {
  float.first_normal() + position % u16(float.normal_count())
}
