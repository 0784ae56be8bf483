// The search for the constant with the least worst-case error.
import ./float16 { Normal }
import ./scorer { Score, Scorer, is_true_score, true_error }
import ./trick { Trick }

// Both ends are included.
pub data Range { low: u16, high: u16 } where low <= high

// `finishers` has every candidate that was fully scored, in the order of scoring.
pub data Findings { winner: Score, poorest: Score, finishers: List<Score> }

// Returns the 16-bit constants that are within the radius of the center.
pub fn Range.around(center: u16, radius: Int) -> Range {
  require radius >= 0
  claim result.low == max(center - radius, 0) and result.high == min(center + radius, 0xffff)

  Range {
    low: center - u16(min(radius, Int(center))),
    high: center + u16(min(radius, 0xffff - Int(center))),
  }
}

pub fn Range.size(self) -> Int { Int(@high - @low) + 1 }

// Some input shows that the rival is worse than the winner, or else no better and no lower.
spec fn cannot_beat(trick: Trick, rival: u16, winner: Score) -> Bool {
  any input: Normal {
    true_error(trick, rival, input) > winner.error
      or (true_error(trick, rival, input) == winner.error and rival >= winner.magic)
  }
}

pub fn search(scorer: Scorer, range: Range) -> Findings {
  // The winner is the one that trying every constant in full would pick.
  tested claim range.low <= result.winner.magic <= range.high
  tested claim every rival: u16 {
    if range.low <= rival <= range.high { cannot_beat(scorer.trick, rival, result.winner) }
  }

  // Both reported errors are true maximums, and no finisher is poorer than the poorest.
  tested claim is_true_score(scorer.trick, result.winner)
    and is_true_score(scorer.trick, result.poorest)
  tested claim result.finishers.has(result.poorest)
  tested claim every score in result.finishers { score.error <= result.poorest.error }

  // Nobody is told of a finite error by a winner that gives NaN or infinity for some input.
  tested claim if result.winner.error.is_finite() {
    every input: Normal {
      float16.decode(scorer.trick.apply(result.winner.magic, input)).is_finite()
    }
  }

  candidates = coarse_to_fine(range)
  :scored(first) =
    scorer.score(candidates[0], F64.infinity()) else panic("no error exceeds infinity")

  // Similar constants fail on the same inputs, so the one that dropped the last candidate is tried
  // first on the next. That settles most of them with a single guess.
  var suspect: Normal = float16.first_normal
  var winner = first, finishers: List<Score> = [first]
  for at in 1..candidates.size {
    magic = candidates[at]
    if scorer.error_at(magic, suspect) > winner.error { continue }
    match scorer.score(magic, winner.error) {
      :dropped_at(input) => suspect = input
      :scored(score) => {
        finishers.push(score)
        if score.error < winner.error or magic < winner.magic { winner = score }
      }
    }
  }

  // Only the first candidate had no best to keep up with, so no finisher is poorer.
  Findings { winner, poorest: first, finishers }
}

// Lists the range from its low end in long strides, and then fills the gaps with shorter and
// shorter ones. In plain order, each constant up to the winner would beat the one before it, and so
// would be scored in full.
fn coarse_to_fine(range: Range) -> List<u16> {
  claim result.size == range.size()
  claim every magic: u16 { result.has(magic) == (range.low <= magic <= range.high) }

  ascending = List.filled_by(range.size(), offset => u16(range.low + offset))
  ascending.sorted_by(magic => -(magic - range.low).trailing_zeros())
}
