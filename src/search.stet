// The search for the constant with the least worst-case error.
import ./float16 { Normal }
import ./scorer { Score, Scorer, is_true_score }
import ./survivors { Side, Survivors, Suspect }
import ./trick { Trick, true_error }

// Both ends are included.
pub data Range { low: u16, high: u16 } where low <= high

// `finishers` has every candidate that was fully scored, in the order of scoring.
pub data Findings { winner: Score, poorest: Score, finishers: List<Score> }

// Returns the 16-bit constants that are within the radius of the center.
pub fn Range.around(center: u16, radius: Int) -> Range {
  require radius >= 0
  claim result.low == max(center - radius, 0) and result.high == min(center + radius, 0xffff)

  Range {
    low: center - u16(min(radius, Int(center))),
    high: center + u16(min(radius, 0xffff - Int(center))),
  }
}

pub fn Range.size(self) -> Int { Int(@high - @low) + 1 }

// Some input shows that the rival is worse than the winner, or else no better and no lower.
spec fn cannot_beat(trick: Trick, rival: u16, winner: Score) -> Bool {
  any input: Normal {
    true_error(trick, rival, input) > winner.error
      or (true_error(trick, rival, input) == winner.error and rival >= winner.magic)
  }
}

pub fn search(scorer: Scorer, range: Range) -> Findings {
  // The winner is the one that trying every constant in full would pick.
  claim range.low <= result.winner.magic <= range.high
  tested claim every rival: u16 {
    if range.low <= rival <= range.high { cannot_beat(scorer.trick, rival, result.winner) }
  }

  // Both reported errors are true maximums, and no finisher is poorer than the poorest.
  tested claim is_true_score(scorer.trick, result.winner)
    and is_true_score(scorer.trick, result.poorest)
  claim result.finishers.has(result.poorest)
  claim every score in result.finishers { score.error <= result.poorest.error }

  // Nobody is told of a finite error by a winner that gives NaN or infinity for some input.
  tested claim if result.winner.error.is_finite() {
    every input: Normal {
      float16.decode(scorer.trick.apply(result.winner.magic, input)).is_finite()
    }
  }

  :scored(first) = scorer.score(range.low, F64.infinity()) else panic("no error exceeds infinity")
  var contest = Contest.new(scorer.trick, first)

  // It goes from the range's low end in long strides, and then fills the gaps with shorter and
  // shorter ones. In plain order, each constant up to the winner would beat the one before it, and
  // so would be scored in full.
  for level in reverse 0..16 {
    invariant contest.winner.error <= first.error
    invariant every score in contest.finishers { score.error <= first.error }

    var magic = range.first_at_level(level, range.low)
    while magic <= range.high and contest.first_survivor_from(magic) is some(survivor) {
      invariant contest.winner.error <= first.error

      if survivor == magic { contest.enter(scorer, u16(magic)) }
      magic = range.first_at_level(level, max(survivor, magic + 1))
    }
  }

  // Only the first candidate had no best to keep up with, so no finisher is poorer.
  Findings { winner: contest.winner, poorest: first, finishers: take contest.finishers }
}

// A level has the constants that are an odd multiple of 2^level above the low end. This returns
// the first that isn't below `from`, which may be past the high end.
fn Range.first_at_level(self, level: Int, from: Int) -> Int {
  require 0 <= level < 16

  stride = 1 << level
  @low + ((((from - @low + stride - 1) >> level) | 1) << level)
}

// The search, partway through. Similar constants fail on the same inputs, so it keeps a suspect for
// each side. Those settle most candidates with a single guess.
type Contest {
  winner: Score,
  finishers: List<Score>,
  survivors: Survivors,
  for_too_small: Suspect,
  for_too_large: Suspect,
}

fn Contest.new(trick: Trick, first: Score) -> Contest {
  suspect = Suspect.new(trick, first.worst_input)
  Contest {
    winner: first,
    finishers: [first],
    survivors: Survivors.new(trick),
    for_too_small: suspect,
    for_too_large: suspect,
  }
}

// Until then, even a constant with answers of the wrong sign might keep up.
fn Contest.is_narrowing(self) -> Bool { @winner.error < 1.0 }

fn Contest.first_survivor_from(self, magic: Int) -> Int? {
  if @is_narrowing() { @survivors.first_from(magic) } else { magic }
}

// Drops the candidate, or else scores it in full.
fn Contest.enter(edit self, scorer: Scorer, magic: u16) {
  for suspect in [@for_too_small, @for_too_large] {
    miss = suspect.miss(scorer.trick, magic)
    if miss.error > @winner.error { return @drop(magic, miss.side) }
  }

  match scorer.score(magic, @winner.error) {
    :dropped_at(input) => {
      side = @suspect(scorer.trick, magic, input)
      @drop(magic, side)
    }
    :scored(score) => {
      _ = @suspect(scorer.trick, magic, score.worst_input)
      @finishers.push(score)
      if score.error < @winner.error or magic < @winner.magic { @winner = score }
    }
  }
}

// Makes the input the suspect for the side that the constant misses it on, and returns that side.
fn Contest.suspect(edit self, trick: Trick, magic: u16, input: Normal) -> Side {
  suspect = Suspect.new(trick, input)
  side = suspect.miss(trick, magic).side
  if side is :too_large { @for_too_large = suspect } else { @for_too_small = suspect }
  side
}

fn Contest.drop(edit self, magic: u16, side: Side) {
  if @is_narrowing() { @survivors.drop(magic, side) }
}
