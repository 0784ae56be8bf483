// Upper bounds on one constant's error, over many inputs at once.
//
// Inputs with the same quotient, bits / root, share a guess, and make up a run. Call a guess over
// the accurate root its ratio. The bounds rest on three facts:
// 1. Before it's rounded, an answer's error depends only on the ratio. So over a span of ratios,
//    it's greatest at an end. `bound_over_runs` has the one exception.
// 2. In a run, the ratio rises from the first input to the last, and the answer moves one way.
// 3. While neither the input's exponent nor the guess's changes, the ratio's logarithm is concave
//    from run to run, with its peak where their significands are equal.
// So if the runs are cut at each new exponent and each peak, a piece's ends bound its middle.
// That's the premise `runs_are_bounded`. The cuts, and the bounds within a run, are proved.
part lemmas/bounds

import ./float16 { beyond_finite }
import ./scales { Scales }
import ./trick { Trick, accurate_root, is_moderate, relative_error, true_error, unrounded_step }

// The errors of one constant. The scales have to be for the trick's root.
pub data Curve { trick: Trick, scales: read Scales, magic: u16 } where scales.float == trick.float

// An input's scale is about x^(1/root), so an answer with no error times its scale is about 1.
pub data Run {
  quotient: Int,
  first: u16,
  last: u16,
  guess: F64,
  power: F64,  // guess^root, if the trick is refined
  first_scale: F64,
  last_scale: F64,
  error: F64,  // roughly the larger of the two ends' errors, before their answers are rounded
}

pub data Point { input: u16, answer: F64, scale: F64 }

pub fn Point.error(self) -> F64 { rough_error(@answer, @scale) }

// The runs from one cut to the next, by their quotients. `error` is the larger of its end runs'.
pub data Piece { first: u16, last: u16, error: F64, bound: F64 }

pub spec fn Curve.error_at(self, input: u16) -> F64 { true_error(@trick, @magic, input) }

// No input from the first to the last has an error above the bound.
pub spec fn Curve.is_bounded(self, first: u16, last: u16, bound: F64) -> Bool {
  every input: u16 {
    if @trick.float.is_normal(input) and first <= input <= last { @error_at(input) <= bound }
  }
}

// Some positive normal has this quotient.
pub spec fn Curve.has_quotient(self, quotient: Int) -> Bool {
  @trick.float.first_normal() / @trick.root <= quotient <= @trick.float.last_normal() / @trick.root
}

pub spec fn Curve.has_run(self, run: Run) -> Bool {
  @has_quotient(run.quotient) and identical(run, @run(run.quotient))
}

pub spec fn Curve.has_point(self, point: Point) -> Bool {
  @trick.float.is_normal(point.input)
    and identical(point.answer, @trick.float.decode(@trick.apply(@magic, point.input)))
    and identical(point.scale, @scales.at(point.input))
}

// Both points are in the run, and in order.
pub spec fn Curve.has_points(self, run: Run, left: Point, right: Point) -> Bool {
  @has_run(run)
    and @has_point(left)
    and @has_point(right)
    and run.first <= left.input <= right.input <= run.last
}

// The first run and the last may be cut short, and their ends are then out of step with the
// others'.
fn Curve.is_whole(self, run: Run) -> Bool { Int(run.last) - run.first + 1 == @trick.root }

fn Curve.is_past_peak(self, run: Run) -> Bool {
  @trick.float.significand(@trick.guess(@magic, run.last)) < @trick.float.significand(run.last)
}

// There's no new exponent or peak in these runs, or between them. Only claims and the audit ask.
pub fn Curve.is_smooth(self, left: Run, right: Run) -> Bool {
  left.first / @trick.float.octave() == right.last / @trick.float.octave()
    and @is_whole(left)
    and @is_whole(right)
    and @trick.guess(@magic, left.last) / @trick.float.octave()
      == @trick.guess(@magic, right.last) / @trick.float.octave()
    and @is_past_peak(left) == @is_past_peak(right)
}

pub spec fn Curve.is_uncut(self, left: Run, right: Run) -> Bool {
  @has_run(left)
    and @has_run(right)
    and left.quotient <= right.quotient
    and (left.quotient == right.quotient or @is_smooth(left, right))
}

// README.md's premise 2, which follows from the three facts above. test/audit.stet checks it.
pub spec fn Curve.runs_are_bounded(self) -> Bool {
  opaque
  every left: Run {
    every right: Run {
      if @is_uncut(left, right) {
        @is_bounded(left.first, right.last, @bound_over_runs(left, right))
      }
    }
  }
}

// README.md's premises 1 and 2 hold for this constant.
pub spec fn Curve.bounds_are_sound(self) -> Bool {
  @scales.fit(@trick.root) and @runs_are_bounded()
}

pub spec fn Curve.has_piece(self, piece: Piece) -> Bool {
  @has_quotient(piece.first)
    and @has_quotient(piece.last)
    and @is_uncut(@run(piece.first), @run(piece.last))
    and identical(piece.bound, @bound_over_runs(@run(piece.first), @run(piece.last)))
}

// Each run before this one is in a piece.
pub spec fn Curve.is_covered_below(self, end: Int, pieces: [Piece]) -> Bool {
  every quotient in Int(@trick.float.first_normal()) / @trick.root..end {
    any piece in pieces { piece.first <= quotient <= piece.last }
  }
}

// Reserving this many keeps the list in one block of the heap, and so spares some page faults.
const usual_piece_count = 64

// Cuts the runs into pieces. It stops early at one with an infinite error at an end, since no input
// after that can be the first with the worst error.
pub simd fn Curve.pieces(self) -> List<Piece> {
  claim every piece in result { @has_piece(piece) }
  claim result.last() is some(piece) and @is_covered_below(piece.last + 1, result)
  claim if @scales.fit(@trick.root)
      and result.last() is some(piece)
      and @has_quotient(piece.last + 1) {
    any input: u16 {
      @trick.float.is_normal(input)
        and input / @trick.root <= piece.last
        and @error_at(input) == F64.infinity()
    }
  }

  var pieces = List<Piece>(), quotient = Int(@trick.float.first_normal()) / @trick.root
  pieces.reserve(usual_piece_count)
  loop {
    // The pieces so far leave no gap.
    invariant @has_quotient(quotient) and @is_covered_below(quotient, pieces)
    decreases @trick.float.last_normal() - quotient

    left = @run(quotient)
    further = @runs_to_next_cut(left)
    right = if further > 0 { @run(quotient + further) } else { left }
    error = larger(left.error, right.error)
    bound = @bound_over_runs(left, right)
    proof {
      infinite_error_is_real(self, left)
      infinite_error_is_real(self, right)
    }

    pieces.push(Piece { first: u16(left.quotient), last: u16(right.quotient), error, bound })
    if right.last == @trick.float.last_normal() or error == F64.infinity() { return pieces }
    quotient = right.quotient + 1
  }
}

// A run that spans two exponents gets 0 or less, so it's a piece by itself.
fn Curve.runs_to_next_cut(self, run: Run) -> Int {
  proved require @has_run(run)
  claim if result > 0 { @has_quotient(run.quotient + result) }
  claim if result > 0 { @is_uncut(run, @run(run.quotient + result)) } by {
    runs_step_evenly(self, run, @run(run.quotient + result), result)
  }

  (root, octave) = (@trick.root, @trick.float.octave())
  guess = @magic -% u16(run.quotient)
  to_octave_end = (run.quotient * root + 1).round_up(octave) / root - 1 - run.quotient
  to_either_exponent = min(to_octave_end, @trick.float.mantissa(guess))

  // With each run, the guess's significand falls by 1, and the input's rises by the root.
  gap = @trick.float.significand(guess) - @trick.float.significand(run.last)
  if gap >= 0 and to_either_exponent > 0 {
    min(to_either_exponent, gap / (root + 1))
  } else {
    to_either_exponent
  }
}

pub fn Curve.run(self, quotient: Int) -> Run {
  proved require @has_quotient(quotient)
  claim never panics
  claim result.quotient == quotient

  // It has just the inputs with that quotient.
  claim @trick.float.first_normal() <= result.first <= result.last <= @trick.float.last_normal()
  claim every input: u16 {
    (result.first <= input <= result.last)
      == (@trick.float.is_normal(input) and input / @trick.root == quotient)
  }

  start = quotient * @trick.root
  first = u16(max(start, Int(@trick.float.first_normal())))
  last = u16(min(start + @trick.root - 1, Int(@trick.float.last_normal())))
  guess = @trick.float.decode(@magic -% u16(quotient))
  power = if @trick.is_refined { guess.powi(@trick.root) } else { 0.0 }
  first_scale = @scales.at(first)
  last_scale = @scales.at(last)
  error = larger(
    rough_error(@unrounded(guess, power, first), first_scale),
    rough_error(@unrounded(guess, power, last), last_scale),
  )

  Run { quotient, first, last, guess, power, first_scale, last_scale, error }
}

pub fn Curve.answer(self, run: Run, input: u16) -> F64 {
  proved require @has_run(run) and run.first <= input <= run.last
  claim identical(result, @trick.float.decode(@trick.apply(@magic, input)))

  unrounded = @unrounded(run.guess, run.power, input)
  if @trick.is_refined { @trick.float.decode(@trick.float.encode(unrounded)) } else { unrounded }
}

pub fn Curve.point(self, run: Run, input: u16) -> Point {
  proved require @has_run(run) and run.first <= input <= run.last
  claim result.input == input and @has_point(result)

  Point { input, answer: @answer(run, input), scale: @scales.at(input) }
}

// Covers both runs and those between them, where there mustn't be a cut.
pub fn Curve.bound_over_runs(self, left: Run, right: Run) -> F64 {
  at_ends = larger(left.error, right.error)
  if not @trick.is_refined { return @padded(at_ends) }

  // For an even root, the step keeps a ratio of -1, whose error of 2 is a peak, and it flips the
  // sign of one that's far below that. Any other answer that's positive is at most the accurate
  // root, and at most twice its guess.
  is_negative_for_even_root = left.guess < 0.0 and @trick.root % 2 == 0
  error = @padded(if is_negative_for_even_root { larger(at_ends, 2.0) } else { at_ends })
  largest_root = 1.0 / left.first_scale
  largest_answer = if is_negative_for_even_root {
    (error + 1.0) * largest_root
  } else {
    larger((error - 1.0) * largest_root, smaller(largest_root, 2.0 * left.guess.abs()))
  }

  error + @trick.float.max_rounding(@padded(largest_answer)) * right.last_scale
}

pub fn Curve.bound_at(self, point: Point) -> F64 {
  claim if @scales.fit(@trick.root) and @has_point(point) { @error_at(point.input) <= result } by {
    accurate = accurate_root(@trick.float.decode(point.input), @trick.root)
    padding_is_enough(self, point.answer, accurate, point.scale, point.scale, point.error())
  }

  @padded(point.error())
}

// Covers both points and those between them, which have to be in one run.
pub fn Curve.bound_over_points(self, left: Point, right: Point) -> F64 {
  // These errors are all exactly 1. With padding, each would have to be measured to break the tie.
  if left.answer == 0.0 and right.answer == 0.0 { return 1.0 }
  with_left = larger(left.error(), rough_error(left.answer, right.scale))
  with_right = larger(rough_error(right.answer, left.scale), right.error())
  @padded(larger(with_left, with_right))
}

fn Curve.unrounded(self, guess: F64, power: F64, input: u16) -> F64 {
  if @trick.is_refined {
    unrounded_step(guess, power, @trick.float.decode(input), @trick.root)
  } else {
    guess
  }
}

// The padding is only proved this far, so an input with a larger error gets no bound, and is
// measured. Of finite answers, only bfloat16's can be that far off.
const largest_padded = 1e20

// Allows for the scales' error and the rounding of 64-bit floats, with plenty to spare.
fn Curve.padded(self, rough: F64) -> F64 {
  if rough > largest_padded { return F64.infinity() }
  rough + (1.0 + rough) * (5.0 * @scales.tolerance)
}

fn rough_error(answer: F64, scale: F64) -> F64 {
  claim if answer.abs() <= beyond_finite and is_moderate(scale) { result.is_finite() } by {
    product_is_finite(answer, scale)
  }

  error = (answer * scale - 1.0).abs()
  if error.is_nan() { F64.infinity() } else { error }
}

// No rough error is NaN, so these can skip the test that `max` and `min` make for one.
fn larger(a: F64, b: F64) -> F64 {
  if a > b { a } else { b }
}

fn smaller(a: F64, b: F64) -> F64 {
  if a < b { a } else { b }
}
