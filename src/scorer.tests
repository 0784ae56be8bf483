import ./float16 { Float }
import ./plain

const no_limit = F64.infinity()

fn expect_plain_score(trick: Trick, magic: u16) {
  expect Scorer.new(trick).score(magic, no_limit) == :scored(plain.score(trick, magic))
}

test "a full score matches the plain version's, for good constants and wild ones" {
  trick = Trick { root: each(1, 2, 3, 100), is_refined: each(false, true), float: each(Float.all) }
  magic = each(trick.estimate(), trick.estimate() - 700, 0, 0xffff)
  expect_plain_score(trick, magic)
}

test "the worst input may be the very last, where a reciprocal's guess is subnormal" {
  :scored(score) = Scorer.new(Trick { root: 1 }).score(0x7e00, no_limit) else panic("no limit")
  expect score.worst_input == Float.invented.last_normal()
}

test "a constant is dropped only if its error exceeds the limit" {
  trick = Trick { root: 2 }
  scorer = Scorer.new(trick)
  full = plain.score(trick, 0x5f00)
  expect scorer.score(0x5f00, full.error) == :scored(full)
  expect scorer.score(0x5f00, full.error.nextafter(0.0)) == :dropped_at(full.worst_input)
}

test "a full score matches the plain version's, for any root and constant" (seed: u64) {
  set_time_limit(120s)
  (trick, magic) = plain.any_trick_and_magic(seed, each(Float.all))
  expect_plain_score(trick, magic)
}

test "a full score matches where the step turns negative guesses into positive answers" {
  trick = Trick { root: each(2, 4, 100), is_refined: true, float: each(Float.all) }
  octave = u16(trick.float.octave())
  magic = trick.estimate() + 0x8000 + each(0, octave / 16, octave / 2, octave)
  expect_plain_score(trick, magic)
}

test "a full score matches for huge roots, where many inputs tie" {
  root = each(100_000, largest_bounded_root, largest_bounded_root + 1, Int.max_value())
  trick = Trick { root, is_refined: each(false, true), float: each(Float.all) }
  one = trick.float.encode(1.0)
  magic = each(u16(0), 1, one - 1, one, one + 1, 0x8000)
  expect_plain_score(trick, magic)
}

test "a full score matches where the largest inputs' guesses are subnormal, zero or wrapped" {
  trick = Trick { root: 1, is_refined: each(false, true), float: each(Float.all) }
  magic = trick.float.last_normal() - 1 + each(u16(0), 1, 2, 100)
  expect_plain_score(trick, magic)
}

test "a full score matches where guesses are so tiny that their errors tie at 100%, or are huge" {
  trick = Trick { root: each(3, 8, 300), is_refined: each(false, true), float: :bfloat16 }
  magic = u16(Int(trick.estimate()) + 128 * each(-70, -54, -53, -30, 4, 12, 60))
  expect_plain_score(trick, magic)
}

// Every range has the estimate, so no report for the invented float says not to use its winner.
test "in the invented float, the estimate is never 100% off" {
  set_time_limit(120s)
  is_refined = each(false, true)
  for root in List.filled_by(31_000, at => at + 1) + List.filled_by(48, at => 1 << (15 + at)) {
    trick = Trick { root, is_refined }
    expect Scorer.new(trick).score(trick.estimate(), 0.99) is :scored(_)
  }
}
