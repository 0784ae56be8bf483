import ./plain
import ./trick { accurate_root, relative_error }

fn measured_error(curve: Curve, input: u16) -> F64 {
  answer = decode(curve.trick.apply(curve.magic, input))
  relative_error(answer, accurate_root(decode(input), curve.trick.root))
}

fn expect_bounded(curve: Curve, first: u16, last: u16, bound: F64) {
  for input in first..=last { expect measured_error(curve, input) <= bound }
}

test "the landmarks bound every input, up to one with an infinite error" (seed: u64) {
  (trick, magic) = plain.any_trick_and_magic(seed)
  scales = Scales.new(trick.root)
  curve = Curve { trick, scales, magic }
  runs = curve.landmarks()
  for at, run in runs {
    expect_bounded(curve, run.first, run.last, curve.bound_over_runs(run, run))
    if at == 0 { continue }
    before = runs[at - 1]
    expect_bounded(curve, before.last + 1, run.first - 1, curve.bound_over_runs(before, run))
  }

  final = runs[runs.size - 1]
  expect runs[0].first == first_normal
  expect final.last == last_normal
    or [final.first, final.last].any(input => measured_error(curve, input) == F64.infinity())
}

test "two points of a run bound the inputs between them" (seed: u64, input: Normal, count: u8) {
  (trick, magic) = plain.any_trick_and_magic(seed)
  scales = Scales.new(trick.root)
  curve = Curve { trick, scales, magic }
  run = curve.run(Int(input) / trick.root)
  last = min(input + count, run.last)
  bound = curve.bound_over_points(curve.point(run, input), curve.point(run, last))
  expect_bounded(curve, input, last, bound)
}

test "there are few landmarks, however many runs there are" {
  trick = Trick { root: each(1, 2, 3, 10, 100, 1000) }
  scales = Scales.new(trick.root)
  expect Curve { trick, scales, magic: trick.estimate() }.landmarks().size < 120
}
