import ./float16 { Float }
import ./plain
import ./trick { accurate_root, relative_error }

fn measured_error(curve: Curve, input: u16) -> F64 {
  answer = curve.trick.float.decode(curve.trick.apply(curve.magic, input))
  relative_error(answer, accurate_root(curve.trick.float.decode(input), curve.trick.root))
}

fn expect_bounded(curve: Curve, first: u16, last: u16, bound: F64) {
  for input in first..=last { expect measured_error(curve, input) <= bound }
}

test "the pieces bound every input, up to one with an infinite error" (seed: u64) {
  set_time_limit(120s)
  (trick, magic) = plain.any_trick_and_magic(seed, each(Float.all))
  scales = Scales.new(trick.float, trick.root)
  curve = Curve { trick, scales, magic }
  pieces = curve.pieces()
  var next = trick.float.first_normal()
  for piece in pieces {
    (left, right) = (curve.run(piece.first), curve.run(piece.last))
    expect left.first == next
    expect_bounded(curve, left.first, right.last, piece.bound)
    for run in [left, right] {
      expect_bounded(curve, run.first, run.last, curve.bound_over_runs(run, run))
    }

    next = right.last + 1
  }

  expect next > trick.float.last_normal()
    or measured_error(curve, next - 1) == F64.infinity()
    or measured_error(curve, curve.run(pieces[pieces.size - 1].first).first) == F64.infinity()
}

test "two points of a run bound the inputs between them" (seed: u64, position: u16, count: u8) {
  (trick, magic) = plain.any_trick_and_magic(seed, each(Float.all))
  scales = Scales.new(trick.float, trick.root)
  curve = Curve { trick, scales, magic }
  input = plain.normal_at(trick.float, position)
  run = curve.run(Int(input) / trick.root)
  last = min(input + count, run.last)
  bound = curve.bound_over_points(curve.point(run, input), curve.point(run, last))
  expect_bounded(curve, input, last, bound)
}

test "there are few pieces, however many runs there are" {
  trick = Trick { root: each(1, 2, 3, 10, 100, 1000) }
  scales = Scales.new(trick.float, trick.root)
  expect Curve { trick, scales, magic: trick.estimate() }.pieces().size <= usual_piece_count
}

test "no float needs more than a few pieces for each doubling" {
  trick = Trick { root: each(2, 3, 10, 100, 1000), float: each(Float.all) }
  scales = Scales.new(trick.float, trick.root)
  doublings = trick.float.normal_count() / trick.float.octave()
  expect Curve { trick, scales, magic: trick.estimate() }.pieces().size <= 4 * doublings
}
