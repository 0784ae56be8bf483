import ./plain

const no_limit = F64.infinity()

test "a full score matches the plain version's, for good constants and wild ones" {
  trick = Trick { root: each(1, 2, 3, 100), is_refined: each(false, true) }
  magic = each(trick.estimate(), trick.estimate() - 700, 0, 0xffff)
  expect Scorer.new(trick).score(magic, no_limit) == :scored(plain.score(trick, magic))
}

test "the worst input may be the very last, where a reciprocal's guess is subnormal" {
  :scored(score) = Scorer.new(Trick { root: 1 }).score(0x7e00, no_limit) else panic("no limit")
  expect score.worst_input == last_normal
}

test "a constant is dropped only if its error exceeds the limit" {
  trick = Trick { root: 2 }
  scorer = Scorer.new(trick)
  full = plain.score(trick, 0x5f00)
  expect scorer.score(0x5f00, full.error) == :scored(full)
  expect scorer.score(0x5f00, full.error.nextafter(0.0)) == :dropped_at(full.worst_input)
}
