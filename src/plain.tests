// The slow and obvious versions, which keep no table and drop nothing.
import ./float16 { decode }
import ./scorer { Score }
import ./trick { Trick }

pub fn score(trick: Trick, magic: u16) -> Score {
  var worst = -1.0, worst_input: u16 = 0
  for input in u16(0)..=0xffff {
    x = decode(input)
    if not (1.0 / 128.0 <= x < 128.0) { continue }
    accurate = x.pow(-1.0 / F64(trick.root))
    answer = decode(trick.apply(magic, input))
    error = if answer.is_finite() { (answer - accurate).abs() / accurate } else { F64.infinity() }
    if error > worst { (worst, worst_input) = (error, input) }
  }

  Score { magic, error: worst, worst_input }
}

// Of the constants with the least error, this returns the lowest.
pub fn winner(trick: Trick, low: u16, high: u16) -> Score {
  var best = score(trick, low)
  for magic in low..=high {
    candidate = score(trick, magic)
    if candidate.error < best.error { best = candidate }
  }

  best
}
