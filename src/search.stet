// The search for the constant with the least worst-case error.
import ./float16
import ./scorer { Normal, Score, Scorer }

// Both ends are included.
pub data Range { low: u16, high: u16 } where low <= high

// `finishers` has every candidate that was fully scored, in the order of scoring.
pub data Findings { winner: Score, poorest: Score, finishers: List<Score> }

// Returns the 16-bit constants that are within the radius of the center.
pub fn Range.around(center: u16, radius: Int) -> Range {
  require radius >= 0

  Range {
    low: center - u16(min(radius, Int(center))),
    high: center + u16(min(radius, 0xffff - Int(center))),
  }
}

pub fn Range.size(self) -> Int { Int(@high - @low) + 1 }

pub fn search(scorer: Scorer, range: Range) -> Findings {
  candidates = coarse_to_fine(range)
  :scored(first) =
    scorer.score(candidates[0], F64.infinity()) else panic("no error exceeds infinity")

  // Similar constants fail on the same inputs, so the one that dropped the last candidate is tried
  // first on the next. That settles most of them with a single guess.
  var suspect: Normal = float16.first_normal
  var winner = first, finishers: List<Score> = [first]
  for magic in candidates[1..] {
    if scorer.error_at(magic, suspect) > winner.error { continue }
    match scorer.score(magic, winner.error) {
      :dropped_at(input) => suspect = input
      :scored(score) => {
        finishers.push(score)
        if score.error < winner.error or magic < winner.magic { winner = score }
      }
    }
  }

  // Only the first candidate had no best to keep up with, so no finisher is poorer.
  Findings { winner, poorest: first, finishers }
}

// Lists the range from its low end in long strides, and then fills the gaps with shorter and
// shorter ones. In plain order, each constant up to the winner would beat the one before it, and so
// would be scored in full.
fn coarse_to_fine(range: Range) -> List<u16> {
  ascending = List.filled_by(range.size(), offset => u16(range.low + offset))
  ascending.sorted_by(magic => -(magic - range.low).trailing_zeros())
}
