expect percent(0.034212345) == "3.4212%"
expect percent(F64.infinity()) == "infinite"

test "the warning goes by the unrounded error, and exactly 100% gets it" {
  (error, is_warned) = each((1.0.nextafter(0.0), false), (1.0, true))
  score = Score { magic: 1, error, worst_input: 0x4000 }
  findings = Findings { winner: score, poorest: score, finishers: [score] }
  text = summary(Trick { root: 2 }, Range { low: 0, high: 2 }, findings, none)
  expect text.contains("worst error 100.0000%") and text.contains("don't use it") == is_warned
}

test "the note about --refine goes by the unrounded errors, and equal ones don't get it" {
  (refined, unrefined, is_noted) = each(
    (0.25, 0.25.nextafter(0.0), true),
    (0.25, 0.25, false),
    (0.25, 0.25.nextafter(1.0), false),
    (F64.infinity(), 2.0, true),
    (F64.infinity(), F64.infinity(), false),
  )

  score = Score { magic: 1, error: refined, worst_input: 0x4000 }
  findings = Findings { winner: score, poorest: score, finishers: [score] }
  (trick, range) = (Trick { root: 2, is_refined: true }, Range { low: 0, high: 2 })
  text = summary(trick, range, findings, Score { ..score, error: unrefined })
  expect text.contains("without --refine") == is_noted
}
