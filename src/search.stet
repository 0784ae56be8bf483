// The search for the constant with the least worst-case error.
part lemmas/search

import ./scorer { Score, Scorer, is_true_score }
import ./survivors { Side, Survivors, Suspect }
import ./trick { Trick, true_error }

// Both ends are included.
pub data Range { low: u16, high: u16 } where low <= high

// `finishers` has every candidate that was fully scored, in the order of scoring. `mine` is the
// score of the user's own constant, if there is one.
pub data Findings { winner: Score, poorest: Score, finishers: List<Score>, mine: Score? = none }

// Returns the 16-bit constants that are within the radius of the center.
pub fn Range.around(center: u16, radius: Int) -> Range {
  require radius >= 0
  claim result.low == max(center - radius, 0) and result.high == min(center + radius, 0xffff)

  Range {
    low: center - u16(min(radius, Int(center))),
    high: center + u16(min(radius, 0xffff - Int(center))),
  }
}

pub fn Range.size(self) -> Int { Int(@high - @low) + 1 }

spec fn is_tried(range: Range, mine: u16?, magic: Int) -> Bool {
  range.low <= magic <= range.high or (mine is some(own) and own == magic)
}

spec fn count_tried_below(range: Range, mine: u16?, end: Int) -> Int {
  if end <= 0 { return 0 }
  count_tried_below(range, mine, end - 1) + Int(is_tried(range, mine, end - 1))
}

// Counts the range's constants, and the user's if it's outside the range.
pub fn Findings.tried_count(self, range: Range) -> Int {
  // Each constant that was tried is counted once.
  claim result == count_tried_below(range, @mine?.magic, 0x10000)

  proof tried_are_counted(range, @mine?.magic, 0x10000)
  is_outside = @mine is some(score) and not (range.low <= score.magic <= range.high)
  range.size() + Int(is_outside)
}

// Some input shows that the rival is worse than the winner, or else no better and no lower.
spec fn cannot_beat(trick: Trick, rival: u16, winner: Score) -> Bool {
  opaque
  any input: u16 {
    error = true_error(trick, rival, input)
    trick.float.is_normal(input)
      and (error > winner.error or (error == winner.error and rival >= winner.magic))
  }
}

// The search takes the levels from the highest down. Only the low end is at level 16.
spec fn Range.level_of(self, magic: u16) -> Int {
  opaque

  claim 0 <= result <= 16 and (result == 16) == (magic == @low)

  (magic -% @low).trailing_zeros()
}

// The search comes to the constant before it comes to `next`, which is at this level.
spec fn Range.is_before(self, magic: u16, level: Int, next: Int) -> Bool {
  @low <= magic <= @high
    and (@level_of(magic) > level or (@level_of(magic) == level and magic < next))
}

spec fn has_no_repeats(scores: [Score]) -> Bool {
  every j in 0..scores.size {
    every i in 0..j { scores[i].magic != scores[j].magic }
  }
}

// These are the earlier scores, and the full ones that the scorer has returned during this call.
spec fn adds_the_full_scores(scores: [Score], earlier: [Score]) -> Bool {
  every score: Score {
    scores.has(score)
      == (earlier.has(score) or any Scorer.score returned outcome { outcome == :scored(score) })
  }
}

// `mine` is the user's own constant, which needn't be in the range.
pub fn search(scorer: Scorer, range: Range, mine: u16? = none) -> Findings {
  // Some of these claims rest on README.md's three premises, which are only tested.
  // `scoring_is_sound` stands for 1 and 2, and `dropping_is_sound` for 3 and a part of 1.

  // The winner is the one that trying every constant in full would pick.
  claim range.low <= result.winner.magic <= range.high
  claim every rival: u16 {
    if survivors.dropping_is_sound(scorer.trick) and range.low <= rival <= range.high {
      cannot_beat(scorer.trick, rival, result.winner)
    }
  }

  // Each finisher's error is its true maximum, and is named at the lowest input that has it.
  claim every score in result.finishers {
    if scorer.scoring_is_sound() { is_true_score(scorer.trick, score) }
  }

  // The finishers are the constants that were fully scored, each once.
  claim adds_the_full_scores(result.finishers, []) and has_no_repeats(result.finishers)
  claim every score in result.finishers { is_tried(range, mine, score.magic) }

  // The user's constant is always one of them.
  claim result.mine?.magic == mine
  claim if result.mine is some(score) { result.finishers.has(score) }

  // No more are fully scored than were tried, so the count of the dropped is never negative.
  claim result.finishers.size <= result.tried_count(range)

  // Nobody is shown that their own constant, from inside the range, beats the winner.
  claim if scorer.scoring_is_sound() and survivors.dropping_is_sound(scorer.trick) {
    if result.mine is some(score) and range.low <= score.magic <= range.high {
      result.winner.error <= score.error
    }
  }

  // The poorest is the worst of them, and the winner is the best, apart from the user's.
  claim result.finishers.has(result.winner) and result.finishers.has(result.poorest)
  claim every score in result.finishers {
    if mine != score.magic { result.winner.error <= score.error }
  }

  claim every score in result.finishers { score.error <= result.poorest.error }

  // The low end had no best to keep up with, so only the user's constant can be poorer.
  claim result.poorest.magic == range.low or mine == result.poorest.magic

  // Nobody is told of a finite error by a winner that gives NaN or infinity for some input.
  claim if scorer.scoring_is_sound() and result.winner.error.is_finite() {
    every input: u16 {
      if scorer.trick.float.is_normal(input) {
        scorer.trick.float.decode(scorer.trick.apply(result.winner.magic, input)).is_finite()
      }
    }
  }

  // It always returns, as long as the stack has room for its bisections.
  claim terminates
  claim never panics except ["deep recursion"]

  var contest = Contest.new(scorer.trick, full_score(scorer, range.low))

  // It goes from the range's low end in long strides, and then fills the gaps with shorter and
  // shorter ones. In plain order, each constant up to the winner would beat the one before it, and
  // so would be scored in full.
  for level in reverse 0..16 {
    // The higher levels are done, so at the end every constant in the range is.
    invariant contest.has_reached(scorer.trick, range, level - 1, 0)

    contest.sweep(scorer, range, level)
  }

  // The user's constant comes after the contest, so it plays no part in dropping the others.
  var finishers = take contest.finishers
  own_score = if mine is some(magic) { score_once(edit finishers, scorer, magic) } else { none }
  poorest = poorest_of(finishers)
  findings = Findings { winner: contest.winner, poorest, finishers, mine: own_score }
  proof finishers_were_tried(findings, range)
  findings
}

// Returns the constant's full score, and adds it to the finishers unless it's among them.
fn score_once(edit finishers: List<Score>, scorer: Scorer, magic: u16) -> Score {
  if finishers.first_where(finisher => finisher.magic == magic) is some(finisher) {
    return finisher
  }

  score = full_score(scorer, magic)
  finishers.push(score)
  score
}

fn poorest_of(scores: [Score]) -> Score {
  require not scores.is_empty()

  // It has the greatest error, and is the lowest of any that tie.
  claim scores.has(result)
  claim every score in scores {
    score.error < result.error or (score.error == result.error and score.magic >= result.magic)
  }

  var poorest = scores[0]
  for score in scores {
    is_tie = score.error == poorest.error
    if score.error > poorest.error or (is_tie and score.magic < poorest.magic) { poorest = score }
  }

  poorest
}

fn full_score(scorer: Scorer, magic: u16) -> Score {
  :scored(score) = scorer.score(magic, F64.infinity()) else panic("no error exceeds infinity")
  score
}

// A level has the constants that are an odd multiple of 2^level above the low end. This returns
// the first that isn't below `from`, which may be past the high end.
fn Range.first_at_level(self, level: Int, from: Int) -> Int {
  require 0 <= level < 16
  proved require @low <= from <= 0x10000
  claim result >= from and (result > 0xffff or @level_of(u16(result)) == level)

  // No constant of the level is passed over.
  claim every magic: u16 {
    if from <= magic < result { @level_of(magic) != level }
  } by {
    unfold @level_of(magic)
    cases level
  }

  stride = 1 << level
  @low + ((((from - @low + stride - 1) >> level) | 1) << level)
}

// The search, partway through. Similar constants fail on the same inputs, so it keeps a suspect for
// each side. Those settle most candidates with a single guess.
type Contest {
  winner: Score,
  finishers: List<Score>,
  survivors: Survivors,
  for_too_small: Suspect,
  for_too_large: Suspect,
}
  claim @finishers.has(@winner) and has_no_repeats(@finishers)
  claim every score in @finishers { @winner.error <= score.error <= @finishers[0].error }

spec fn Contest.has_true_scores(self, scorer: Scorer) -> Bool {
  opaque
  not scorer.scoring_is_sound() or every score in @finishers { is_true_score(scorer.trick, score) }
}

// No constant has been dropped without cause, and the suspects are inputs with their accurate
// roots.
spec fn Contest.is_fair(self, trick: Trick) -> Bool {
  opaque
  @survivors.is_fair(trick, @winner.error)
    and trick.float.is_normal(@for_too_small.input)
    and trick.float.is_normal(@for_too_large.input)
    and identical(@for_too_small, Suspect.new(trick, @for_too_small.input))
    and identical(@for_too_large, Suspect.new(trick, @for_too_large.input))
}

spec fn Contest.has_beaten(self, trick: Trick, rival: u16) -> Bool {
  not survivors.dropping_is_sound(trick) or cannot_beat(trick, rival, @winner)
}

// Every constant before `next` has been dealt with, and no other has been scored.
spec fn Contest.has_reached(self, trick: Trick, range: Range, level: Int, next: Int) -> Bool {
  (every score in @finishers { range.is_before(score.magic, level, next) }) and every rival: u16 {
    if range.is_before(rival, level, next) { @has_beaten(trick, rival) }
  }
}

fn Contest.new(trick: Trick, first: Score) -> Contest {
  suspect = Suspect.new(trick, first.worst_input)
  Contest {
    winner: first,
    finishers: [first],
    survivors: Survivors.new(trick),
    for_too_small: suspect,
    for_too_large: suspect,
  }
}

// Constants are only dropped many at a time once the best error is under 100%. Until then, even one
// with answers of the wrong sign might keep up.
fn Contest.is_narrowing(self) -> Bool { @winner.error < 1.0 }

fn Contest.first_survivor_from(self, magic: Int) -> Int? {
  claim if result is some(survivor) {
    survivor >= magic and (@survivors.has(survivor) or not @is_narrowing())
  }

  claim every trick: Trick {
    every rival: u16 {
      if @is_fair(trick) and magic <= rival < (result else 0x10000) { @has_beaten(trick, rival) }
    }
  }

  if @is_narrowing() { @survivors.first_from(magic) } else { magic }
}

// Enters each constant of the level that's still a survivor when its turn comes.
fn Contest.sweep(edit self, scorer: Scorer, range: Range, level: Int) {
  require 0 <= level < 16
  proved require @is_fair(scorer.trick) and @has_true_scores(scorer)
  proved require @has_reached(scorer.trick, range, level, 0)
  claim @is_fair(scorer.trick) and @has_true_scores(scorer)
  claim @has_reached(scorer.trick, range, level - 1, 0)
  claim @finishers[0] == old @finishers[0] and adds_the_full_scores(@finishers, old @finishers)

  var magic = range.first_at_level(level, range.low)
  while magic <= range.high and @first_survivor_from(magic) is some(survivor) {
    invariant magic >= range.low and (magic > range.high or range.level_of(u16(magic)) == level)
    invariant @has_reached(scorer.trick, range, level, magic)
    decreases max(0x10000 - magic, 0)

    if survivor == magic { @enter(scorer, u16(magic)) }
    prove @has_reached(scorer.trick, range, level, max(survivor, magic + 1))
    magic = range.first_at_level(level, max(survivor, magic + 1))
  }
}

// Drops the candidate, or else scores it in full.
fn Contest.enter(edit self, scorer: Scorer, magic: u16) {
  proved require every score in @finishers { score.magic != magic }
  proved require @survivors.has(magic) or not @is_narrowing()
  proved require @is_fair(scorer.trick) and @has_true_scores(scorer)
  claim @is_fair(scorer.trick) and @has_true_scores(scorer)
  claim @finishers[0] == old @finishers[0] and adds_the_full_scores(@finishers, old @finishers)
  claim every score in @finishers { score.magic == magic or (old @finishers).has(score) }
  claim every rival: u16 {
    if rival == magic or cannot_beat(scorer.trick, rival, old @winner) {
      cannot_beat(scorer.trick, rival, @winner)
    }
  }

  claim terminates
  claim never panics except ["deep recursion"]

  for suspect in [@for_too_small, @for_too_large] {
    miss = suspect.miss(scorer.trick, magic)
    if miss.error > @winner.error {
      proof survivors.miss_rules_out_its_side(scorer.trick, magic, suspect.input, @winner.error)
      return @drop(magic, miss.side)
    }
  }

  match scorer.score(magic, @winner.error) {
    :dropped_at(input) => {
      side = @update_suspect(scorer.trick, magic, input)
      proof survivors.miss_rules_out_its_side(scorer.trick, magic, input, @winner.error)
      @drop(magic, side)
    }
    :scored(score) => {
      _ = @update_suspect(scorer.trick, magic, score.worst_input)
      @finishers.push(score)
      if score.error < @winner.error or magic < @winner.magic { @winner = score }
    }
  }
}

// Makes the input the suspect for the side that the constant misses it on, and returns that side.
fn Contest.update_suspect(edit self, trick: Trick, magic: u16, input: u16) -> Side {
  suspect = Suspect.new(trick, input)
  side = suspect.miss(trick, magic).side
  if side is :too_large { @for_too_large = suspect } else { @for_too_small = suspect }
  side
}

fn Contest.drop(edit self, magic: u16, side: Side) {
  proved require @survivors.has(magic) or not @is_narrowing()

  if @is_narrowing() { @survivors.drop(magic, side) }
}
