import ./float16 { Float }
import ./plain
import ./trick { Trick }

fn expect_plain_findings(trick: Trick, range: Range) {
  findings = search(Scorer.new(trick), range)
  expect findings.winner == plain.winner(trick, range.low, range.high)
  expect findings.finishers.has(findings.winner) and findings.finishers.has(findings.poorest)
  for score in findings.finishers {
    expect score == plain.score(trick, score.magic)
    expect score.error <= findings.poorest.error
  }
}

test "around the estimate, it finds what trying everything finds" {
  set_time_limit(120s)
  trick = Trick { root: each(1, 2, 3, 10), is_refined: each(false, true), float: each(Float.all) }
  expect_plain_findings(trick, Range.around(trick.estimate(), 30))
}

test "anywhere else, it finds what trying everything finds" {
  center = each(u16(0), 0x3000, 0x5000, 0x7000, 0xffff)
  expect_plain_findings(Trick { root: 2 }, Range.around(center, each(0, 1, 6)))
}

test "when every constant gives a NaN, they tie and the lowest wins" {
  findings = search(Scorer.new(Trick { root: 2 }), Range { low: 0x9000, high: 0x9008 })
  expect findings.finishers.size == 9
  expect findings.winner.magic == 0x9000 and findings.winner.error == F64.infinity()
}

test "of thousands of candidates, only a few are scored in full" {
  trick = Trick { root: each(1, 2, 3, 1000), is_refined: each(false, true) }
  expect search(Scorer.new(trick), Range.around(trick.estimate(), 2048)).finishers.size < 20
}

fn expect_plain_finishers(trick: Trick, range: Range) {
  finishers = search(Scorer.new(trick), range).finishers
  expect finishers == plain.finishers(trick, range.low, range.high)
}

test "it fully scores the same constants as a search that tries each by itself" {
  set_time_limit(120s)
  trick = Trick { root: each(2, 7, 100), is_refined: each(false, true), float: each(Float.all) }
  expect_plain_finishers(trick, Range.around(trick.estimate(), each(2048, 65_535)))
}

test "it fully scores those same constants for any root and range" (seed: u64, radius: u8) {
  set_time_limit(120s)
  (trick, center) = plain.any_trick_and_magic(seed, each(Float.all))
  expect_plain_finishers(trick, Range.around(center, radius / 8))
}

test "a constant whose guesses are all negative can win, if the step flips them" {
  trick = Trick { root: 2, is_refined: true }
  range = Range { low: 0xe000, high: 0xefff }
  expect search(Scorer.new(trick), range).winner.error < 0.5
  expect_plain_finishers(trick, range)
}

test "in half and bfloat16, a reciprocal's winner is the first constant that doesn't wrap" {
  trick = Trick { root: 1, float: each(Float.half, Float.bfloat16) }
  winner = search(Scorer.new(trick), Range { low: 0, high: 0xffff }).winner
  expect winner == plain.score(trick, trick.float.last_normal()) and winner.error >= 1.0
  expect_plain_findings(trick, Range.around(winner.magic, 20))
}

// The search should be as it is without my constant, and then have that once, with its true score.
fn expect_mine_is_added(trick: Trick, range: Range, magic: u16) {
  scorer = Scorer.new(trick)
  (without, findings) = (search(scorer, range), search(scorer, range, magic))
  score = plain.score(trick, magic)
  expect without.mine is none and findings.mine == score
  expect findings.winner == without.winner
  expect findings.finishers
    == if without.finishers.has(score) { without.finishers } else { without.finishers + [score] }

  expect findings.poorest == plain.poorest_of(findings.finishers)
}

test "my constant is fully scored once, wherever it is, and drops no other" {
  trick = Trick { root: 2, is_refined: each(false, true), float: each(Float.all) }
  range = Range.around(trick.estimate(), 4)
  magic = each(u16(0), 0xffff, range.low - 1, range.low, range.low + 1, range.high, range.high + 1)
  expect_mine_is_added(trick, range, magic)
}

test "my constant is added in that way for any root and range" (seed: u64, radius: u8) {
  set_time_limit(120s)
  (trick, magic) = plain.any_trick_and_magic(seed, each(Float.all))
  expect_mine_is_added(trick, Range.around(trick.estimate(), radius), magic)
}

test "a better constant of mine, from outside the range, doesn't win" {
  findings = search(Scorer.new(Trick { root: 2 }), Range.around(0x5f7c, 2), 0x5f76)
  expect findings.winner.magic == 0x5f7a
  expect findings.mine is some(score) and score.error < findings.winner.error
}

test "if my constant ties with the poorest, the lower of them is the poorest" {
  (mine, poorest) = each((u16(0x8fff), u16(0x8fff)), (0x9009, 0x9000))
  findings = search(Scorer.new(Trick { root: 2 }), Range { low: 0x9000, high: 0x9008 }, mine)
  expect findings.mine?.error == F64.infinity() and findings.poorest.magic == poorest
}

expect plain.coarse_to_fine(10, 18) == [10, 18, 14, 12, 16, 11, 13, 15, 17]

test "each level has the constants that the plain order has there" (low: u16, level: u8) {
  range = Range { low, high: 0xffff }
  bit = Int(level % 16)
  var from = Int(low)
  for magic in plain.coarse_to_fine(low, 0xffff) {
    if (magic - low).trailing_zeros() != bit { continue }
    expect range.first_at_level(bit, from) == magic and range.first_at_level(bit, magic) == magic
    from = Int(magic) + 1
  }

  expect range.first_at_level(bit, from) > 0xffff
}

expect Range.around(100, 5) == Range { low: 95, high: 105 }
expect Range.around(100, 101) == Range { low: 0, high: 201 }
expect Range.around(100, Int.max_value()) == Range { low: 0, high: 0xffff }
