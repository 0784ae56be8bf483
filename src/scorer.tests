import ./plain

const no_limit = F64.infinity()

test "a full score matches the plain version's, for good constants and wild ones" {
  trick = Trick { root: each(1, 2, 3, 100), is_refined: each(false, true) }
  magic = each(trick.estimate(), trick.estimate() - 700, 0, 0xffff)
  expect Scorer.new(trick).score(magic, no_limit) == :scored(plain.score(trick, magic))
}

test "the worst input may be the very last, where a reciprocal's guess is subnormal" {
  :scored(score) = Scorer.new(Trick { root: 1 }).score(0x7e00, no_limit) else panic("no limit")
  expect score.worst_input == last_normal
}

test "a constant is dropped only if its error exceeds the limit" {
  trick = Trick { root: 2 }
  scorer = Scorer.new(trick)
  full = plain.score(trick, 0x5f00)
  expect scorer.score(0x5f00, full.error) == :scored(full)
  expect scorer.score(0x5f00, full.error.nextafter(0.0)) == :dropped_at(full.worst_input)
}

test "a full score matches the plain version's, for any root and constant" (seed: u64) {
  (trick, magic) = plain.any_trick_and_magic(seed)
  expect Scorer.new(trick).score(magic, no_limit) == :scored(plain.score(trick, magic))
}

test "a full score matches where the step turns negative guesses into positive answers" {
  trick = Trick { root: each(2, 4, 100), is_refined: true }
  magic = trick.estimate() + 0x8000 + each(u16(0), 0x80, 0x400, 0x800)
  expect Scorer.new(trick).score(magic, no_limit) == :scored(plain.score(trick, magic))
}

test "a full score matches for huge roots, where many inputs tie" {
  root = each(100_000, largest_bounded_root, largest_bounded_root + 1, Int.max_value())
  trick = Trick { root, is_refined: each(false, true) }
  magic = each(u16(0), 1, 0x3fff, 0x4000, 0x4001, 0x8000)
  expect Scorer.new(trick).score(magic, no_limit) == :scored(plain.score(trick, magic))
}
