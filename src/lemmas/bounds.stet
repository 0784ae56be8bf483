part of bounds

pub proof fn runs_bound_their_span(curve: Curve, left: Run, right: Run) {
  require curve.is_uncut(left, right)
  claim if curve.runs_are_bounded() {
    curve.is_bounded(left.first, right.last, curve.bound_over_runs(left, right))
  }
}

pub proof fn piece_is_bounded(curve: Curve, piece: Piece) {
  require curve.has_piece(piece)
  claim every input: u16 {
    if curve.runs_are_bounded()
        and curve.trick.float.is_normal(input)
        and piece.first <= input / curve.trick.root <= piece.last {
      curve.error_at(input) <= piece.bound
    }
  }

  runs_bound_their_span(curve, curve.run(piece.first), curve.run(piece.last))
}

pub proof fn halves_are_uncut(curve: Curve, left: Run, middle: Run, right: Run) {
  require curve.is_uncut(left, right), curve.has_run(middle)
  require left.quotient < middle.quotient < right.quotient
  claim curve.is_uncut(left, middle) and curve.is_uncut(middle, right)

  left_guess = curve.trick.guess(curve.magic, left.last)
  middle_guess = curve.trick.guess(curve.magic, middle.last)
  right_guess = curve.trick.guess(curve.magic, right.last)
  prove left.first <= left.last < middle.first <= middle.last < right.first <= right.last
  prove right_guess < middle_guess < left_guess
  prove curve.trick.float.significand(left.last)
    < curve.trick.float.significand(middle.last)
    < curve.trick.float.significand(right.last)
  prove curve.trick.float.significand(right_guess)
    < curve.trick.float.significand(middle_guess)
    < curve.trick.float.significand(left_guess)
}

pub proof fn points_bound_their_span(curve: Curve, run: Run, left: Point, right: Point) {
  require curve.has_points(run, left, right)
  claim if curve.scales.fit(curve.trick.root) {
    curve.is_bounded(left.input, right.input, curve.bound_over_points(left, right))
  }

  if curve.scales.fit(curve.trick.root) {
    prove every input: u16 {
      if left.input <= input <= right.input {
        curve.error_at(input) <= curve.bound_over_points(left, right)
      }
    } by {
      accurate = accurate_root(curve.trick.float.decode(input), curve.trick.root)
      answers_move_one_way(curve, run, left.input, input, right.input)
      points_bound_an_answer(curve, left, right, curve.answer(run, input), accurate)
    }
  }
}

// An end that isn't finite says nothing about the number.
spec fn is_between(number: F64, a: F64, b: F64) -> Bool {
  a <= number <= b or b <= number <= a or not a.is_finite() or not b.is_finite()
}

proof fn answers_move_one_way(curve: Curve, run: Run, low: u16, input: u16, high: u16) {
  require curve.has_run(run), run.first <= low <= input <= high <= run.last
  claim is_between(curve.answer(run, input), curve.answer(run, low), curve.answer(run, high))

  if not curve.trick.is_refined { return }
  first = curve.unrounded(run.guess, run.power, low)
  middle = curve.unrounded(run.guess, run.power, input)
  last = curve.unrounded(run.guess, run.power, high)

  // Each answer is its step, rounded.
  prove identical(curve.answer(run, low), curve.trick.float.decode(curve.trick.float.encode(first)))

  // So is the one between the ends.
  prove identical(
    curve.answer(run, input),
    curve.trick.float.decode(curve.trick.float.encode(middle)),
  )
  prove identical(curve.answer(run, high), curve.trick.float.decode(curve.trick.float.encode(last)))
  prove first.is_finite()
    or not curve.trick.float.decode(curve.trick.float.encode(first)).is_finite()
  prove last.is_finite() or not curve.trick.float.decode(curve.trick.float.encode(last)).is_finite()

  // Decoding, the step and rounding each keep the inputs' order, or reverse it.
  float16.decoding_keeps_order(curve.trick.float, low, input)
  float16.decoding_keeps_order(curve.trick.float, input, high)  // The other half of the span.
  steps_move_one_way(
    run.guess,
    run.power,
    curve.trick.float.decode(low),
    curve.trick.float.decode(input),
    curve.trick.float.decode(high),
    curve.trick.root,
  )
  if first <= middle <= last {
    float16.rounding_keeps_order(curve.trick.float, first, middle)
    float16.rounding_keeps_order(curve.trick.float, middle, last)
  } else if last <= middle <= first {
    float16.rounding_keeps_order(curve.trick.float, last, middle)
    float16.rounding_keeps_order(curve.trick.float, middle, first)
  }
}

proof fn steps_move_one_way(y: F64, power: F64, low: F64, x: F64, high: F64, root: trick.Root) {
  require 0.0 < low <= x <= high <= beyond_finite
  claim is_between(
    unrounded_step(y, power, x, root),
    unrounded_step(y, power, low, root),
    unrounded_step(y, power, high, root),
  ) by {
    cases y >= 0.0, power >= 0.0
  }
}

proof fn points_bound_an_answer(
  curve: Curve,
  left: Point,
  right: Point,
  answer: F64,
  accurate: F64,
) {
  require curve.scales.enclose(accurate, left.scale, right.scale)
  require float16.is_in_range(left.answer), float16.is_in_range(right.answer)
  require is_between(answer, left.answer, right.answer)
  claim relative_error(answer, accurate) <= curve.bound_over_points(left, right)

  with_left = larger(left.error(), rough_error(left.answer, right.scale))
  with_right = larger(rough_error(right.answer, left.scale), right.error())
  rough = larger(with_left, with_right)
  padding_is_enough(curve, left.answer, accurate, left.scale, right.scale, rough)
  padding_is_enough(curve, right.answer, accurate, left.scale, right.scale, rough)
  trick.error_grows_outward(answer, left.answer, accurate)
  trick.error_grows_outward(answer, right.answer, accurate)
  trick.zero_is_wholly_wrong(answer, accurate)
}

proof fn padding_is_enough(
  curve: Curve,
  answer: F64,
  accurate: F64,
  low: F64,
  high: F64,
  rough: F64,
) {
  require curve.scales.enclose(accurate, low, high), float16.is_in_range(answer)
  require rough >= rough_error(answer, low), rough >= rough_error(answer, high)
  claim relative_error(answer, accurate) <= curve.padded(rough)

  if answer.is_finite() {
    scale = if 0.0 <= answer <= accurate { low } else { high }
    if rough_error(answer, scale) <= largest_padded {
      scale_is_close_enough(answer, accurate, scale, curve.scales.tolerance)
    }

    padding_keeps_order(curve, rough_error(answer, scale), rough)
  }
}

proof fn scale_is_close_enough(answer: F64, accurate: F64, scale: F64, tolerance: F64) {
  require answer.abs() <= beyond_finite, is_moderate(accurate), is_moderate(scale)
  require 2e-15 <= tolerance <= 1e-7, -1e21 <= answer * scale <= 1e21
  require if 0.0 <= answer <= accurate {
    scale * accurate - 1.0 < tolerance
  } else {
    1.0 - scale * accurate < tolerance
  }

  spec rough = rough_error(answer, scale)
  claim relative_error(answer, accurate) <= rough + (1.0 + rough) * (5.0 * tolerance) by {
    cases answer >= 0.0, answer <= accurate, answer * scale >= 1.0
  }
}

proof fn padding_keeps_order(curve: Curve, low: F64, high: F64) {
  require 0.0 <= low <= high
  claim low <= curve.padded(low) <= curve.padded(high)

  share = 5.0 * curve.scales.tolerance
  prove 0.0 < share <= 1.0
  prove 1.0 <= 1.0 + low <= 1.0 + high
  prove 0.0 <= (1.0 + low) * share <= (1.0 + high) * share
  prove low <= low + (1.0 + low) * share
  if low > largest_padded { return }
  prove curve.padded(low) <= low + (1.0 + high) * share
  prove low + (1.0 + high) * share <= curve.padded(high)
}

// The prover only follows rounding up to 1e60, so this goes by order alone.
proof fn product_is_finite(answer: F64, scale: F64) {
  require answer.abs() <= beyond_finite, is_moderate(scale)
  claim (answer * scale - 1.0).is_finite()

  prove answer.abs() * scale <= beyond_finite * scale
  prove beyond_finite * scale <= beyond_finite * 1e39
  prove -1e78 <= answer * scale <= 1e78
  prove -1e78 - 1.0 <= answer * scale - 1.0 <= 1e78 - 1.0
}

proof fn infinite_error_is_real(curve: Curve, run: Run) {
  require curve.has_run(run)
  claim if curve.scales.fit(curve.trick.root) and run.error == F64.infinity() {
    curve.error_at(run.first) == F64.infinity() or curve.error_at(run.last) == F64.infinity()
  }

  if not curve.scales.fit(curve.trick.root) { return }
  infinite_rough_error_is_real(curve, run, run.first)
  infinite_rough_error_is_real(curve, run, run.last)
}

proof fn infinite_rough_error_is_real(curve: Curve, run: Run, input: u16) {
  require curve.has_run(run), run.first <= input <= run.last, curve.scales.fit(curve.trick.root)

  spec unrounded = curve.unrounded(run.guess, run.power, input)
  spec scale = curve.scales.at(input)
  claim if rough_error(unrounded, scale) == F64.infinity() {
    curve.error_at(input) == F64.infinity()
  }

  if curve.answer(run, input).is_finite() { prove unrounded.abs() <= beyond_finite }
}

// What some steps from one run to the next do to the input and the guess, within their exponents.
proof fn runs_step_evenly(curve: Curve, left: Run, right: Run, steps: Int) {
  spec root = curve.trick.root
  spec left_guess = curve.trick.guess(curve.magic, left.last)
  spec right_guess = curve.trick.guess(curve.magic, right.last)

  require curve.has_run(left), curve.has_run(right), right.quotient == left.quotient + steps
  require 0 < steps <= left_guess % curve.trick.float.octave()
  require right.quotient < (left.quotient * root + 1).round_up(curve.trick.float.octave()) / root

  claim left.first / curve.trick.float.octave() == right.last / curve.trick.float.octave()
    and left_guess / curve.trick.float.octave() == right_guess / curve.trick.float.octave()
  claim curve.trick.float.significand(right.last)
    == curve.trick.float.significand(left.last) + steps * root
  claim curve.trick.float.significand(right_guess)
    == curve.trick.float.significand(left_guess) - steps

  start = left.quotient * root
  end = (start + 1).round_up(curve.trick.float.octave())
  prove start + steps * root + root <= end
}
