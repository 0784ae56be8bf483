// Finds a constant's worst error over every positive normal.
//
// It bisects the inputs, and passes over each part whose bound shows that it can't hold the worst.
// Bounds only choose the inputs to measure. Every error that's returned is against the accurate
// root.
import ./bounds { Curve, Piece, Point, Run }
import ./float16 { Float }
import ./scales { Scales }
import ./trick { RelativeError, Trick, accurate_root, relative_error, true_error }

pub data Score { magic: u16, error: RelativeError, worst_input: u16 }

pub type Outcome = scored(Score) | dropped_at(u16)

// The worst input is a positive normal with the score's error. None has more, and no lower one has
// as much.
pub spec fn is_true_score(trick: Trick, score: Score) -> Bool {
  trick.float.is_normal(score.worst_input)
    and true_error(trick, score.magic, score.worst_input) == score.error
    and every input: u16 {
      if trick.float.is_normal(input) { true_error(trick, score.magic, input) <= score.error }
    }
    and every input: u16 {
      if trick.float.is_normal(input) and input < score.worst_input {
        true_error(trick, score.magic, input) < score.error
      }
    }
}

// Above this, all the accurate roots are so close to 1 that no bound can tell the inputs apart.
const largest_bounded_root = 1 << 46

fn measures_every_input(trick: Trick) -> Bool { trick.root > largest_bounded_root }

// `accurate_roots` is only filled in if every input has to be measured.
pub type Scorer { pub readonly trick: Trick, scales: Scales, accurate_roots: List<F64> }
  claim identical(@scales, Scales.new(@trick.float, @trick.root))
  claim @accurate_roots.size
    == if measures_every_input(@trick) { @trick.float.normal_count() } else { 0 }
  claim every at in 0..@accurate_roots.size {
    identical(@accurate_roots[at], accurate_root_at(@trick, at))
  }

pub fn Scorer.new(trick: Trick) -> Scorer {
  claim result.trick == trick

  count = if measures_every_input(trick) { trick.float.normal_count() } else { 0 }
  accurate_roots = List.filled_by(count, at => accurate_root_at(trick, at))

  Scorer { trick, scales: Scales.new(trick.float, trick.root), accurate_roots }
}

// The positive normals are counted from 0.
fn accurate_root_at(trick: Trick, at: Int) -> F64 {
  require 0 <= at < trick.float.normal_count()

  accurate_root(trick.float.decode(u16(trick.float.first_normal() + at)), trick.root)
}

// README.md's premises 1 and 2 hold for every constant. A root that's scored without bounds needs
// neither.
pub spec fn Scorer.scoring_is_sound(self) -> Bool {
  opaque
  measures_every_input(@trick) or every magic: u16 {
    Curve { trick: @trick, scales: @scales, magic }.bounds_are_sound()
  }
}

// Gives up once it finds an input whose error exceeds the limit. Merely equaling it isn't enough,
// since the constant might then win a tie.
pub fn Scorer.score(self, magic: u16, limit: RelativeError) -> Outcome {
  claim if result is :scored(score) { score.magic == magic and score.error <= limit }
  claim match result {
    :scored(score) => @trick.float.is_normal(score.worst_input)
      and true_error(@trick, magic, score.worst_input) >= score.error
    :dropped_at(input) => @trick.float.is_normal(input) and true_error(@trick, magic, input) > limit
  }

  claim if @scoring_is_sound() and result is :scored(score) { is_true_score(@trick, score) }

  claim terminates
  claim never panics except ["deep recursion"]

  curve = Curve { trick: @trick, scales: @scales, magic }
  var trial = Trial { curve, limit, worst_error: 0.0, worst_input: @trick.float.last_normal() }
  if measures_every_input(@trick) { trial.try_each(@accurate_roots) } else { trial.try_pieces() }
  if trial.worst_error > limit { return :dropped_at(trial.worst_input) }
  :scored(Score { magic, error: trial.worst_error, worst_input: trial.worst_input })
}

// One constant's scoring, partway through.
type Trial { curve: Curve, limit: RelativeError, worst_error: RelativeError, worst_input: u16 }
  claim @curve.trick.float.is_normal(@worst_input) and @worst_error <= @curve.error_at(@worst_input)
  claim every method {
    identical(@curve, old @curve) and identical(@limit, old @limit)
  }
  claim every method {
    @worst_error > old @worst_error
      or (@worst_error == old @worst_error and @worst_input <= old @worst_input)
  }

fn Trial.float(self) -> Float { @curve.trick.float }

fn Trial.is_dropped(self) -> Bool { @worst_error > @limit }

// Says whether an error this large, at this input, would take the worst one's place.
fn Trial.would_replace(self, error: F64, input: u16) -> Bool {
  (error > @worst_error or (error == @worst_error and input < @worst_input)) and not @is_dropped()
}

// No input from the first to the last would take the worst one's place.
spec fn Trial.is_settled(self, first: Int, last: Int) -> Bool {
  every input: u16 {
    if @float().is_normal(input) and first <= input <= last {
      not @would_replace(@curve.error_at(input), input)
    }
  }
}

// Those inputs are settled, if the bounds can be trusted.
spec fn Trial.covers(self, first: Int, last: Int) -> Bool {
  not @curve.bounds_are_sound() or @is_settled(first, last)
}

spec fn Trial.covers_piece(self, piece: Piece) -> Bool {
  not @curve.bounds_are_sound() or every input: u16 {
    if @float().is_normal(input) and piece.first <= input / @curve.trick.root <= piece.last {
      not @would_replace(@curve.error_at(input), input)
    }
  }
}

fn Trial.try_each(edit self, accurate_roots: [F64]) {
  // So all the inputs are in one run.
  proved require @curve.trick.root > @float().last_normal()
  proved require accurate_roots.size == @float().normal_count()
  proved require every at in 0..@float().normal_count() {
    identical(accurate_roots[at], accurate_root_at(@curve.trick, at))
  }

  claim @is_settled(@float().first_normal(), @float().last_normal())

  run = @curve.run(0)
  for at, accurate in accurate_roots {
    invariant @is_settled(@float().first_normal(), @float().first_normal() + at - 1)

    input = u16(@float().first_normal() + at)
    @record(input, relative_error(@curve.answer(run, input), accurate))
    if @is_dropped() { return }
  }
}

fn Trial.try_pieces(edit self) {
  claim @covers(@float().first_normal(), @float().last_normal())

  pieces = @curve.pieces()

  // The higher the worst error so far, the more is passed over, so the likeliest piece goes first.
  var likeliest = 0
  for at, piece in pieces {
    if piece.error > pieces[likeliest].error { likeliest = at }
  }

  @try_piece(pieces[likeliest])
  for at, piece in pieces {
    invariant @covers_piece(pieces[likeliest])
    invariant every done in 0..at { @covers_piece(pieces[done]) }

    proof bounds.piece_is_bounded(@curve, piece)
    if at != likeliest and piece.bound >= @worst_error { @try_piece(piece) }
  }

  // The pieces settle every input up to here. Any after that come after an infinite error.
  spec end = pieces[pieces.size - 1].last
  prove every input: u16 {
    if @curve.bounds_are_sound()
        and @float().is_normal(input)
        and input / @curve.trick.root <= end {
      not @would_replace(@curve.error_at(input), input)
    }
  } by {
    prove any piece in pieces { piece.first <= input / @curve.trick.root <= piece.last }
  }

  prove every input: u16 {
    if @float().is_normal(input) {
      (input / @curve.trick.root <= end) == (input <= @curve.run(end).last)
    }
  }
}

fn Trial.try_piece(edit self, piece: Piece) {
  proved require @curve.has_piece(piece)
  claim @covers_piece(piece)

  proof bounds.piece_is_bounded(@curve, piece)
  left = @curve.run(piece.first)
  if not @would_replace(piece.bound, left.first) { return }
  if piece.last == piece.first { return @try_run(left) }
  right = @curve.run(piece.last)
  (worse, better) = if right.error > left.error { (right, left) } else { (left, right) }
  @try_run(worse)
  @try_run(better)
  @try_between_runs(left, right)
}

fn Trial.try_between_runs(edit self, left: Run, right: Run) {
  proved require @curve.is_uncut(left, right)
  claim @covers(left.last + 1, right.first - 1)
  decreases right.quotient - left.quotient

  if right.quotient - left.quotient < 2 { return }
  proof bounds.runs_bound_their_span(@curve, left, right)
  if not @would_replace(@curve.bound_over_runs(left, right), left.last) { return }
  middle = @curve.run((left.quotient + right.quotient) / 2)
  proof bounds.halves_are_uncut(@curve, left, middle, right)
  @try_run(middle)
  if right.error > left.error {
    @try_between_runs(middle, right)
    @try_between_runs(left, middle)
  } else {
    @try_between_runs(left, middle)
    @try_between_runs(middle, right)
  }
}

fn Trial.try_run(edit self, run: Run) {
  proved require @curve.has_run(run)
  claim @covers(run.first, run.last)

  proof bounds.runs_bound_their_span(@curve, run, run)
  if not @would_replace(@curve.bound_over_runs(run, run), run.first) { return }
  first = @curve.point(run, run.first)
  @try_point(first)
  if run.last == run.first { return }
  last = @curve.point(run, run.last)
  @try_point(last)
  @try_between_points(run, first, last)
}

fn Trial.try_between_points(edit self, run: Run, left: Point, right: Point) {
  proved require @curve.has_points(run, left, right)
  claim @covers(left.input + 1, right.input - 1)
  decreases right.input - left.input

  if right.input - left.input < 2 { return }
  if left.answer == right.answer { return @try_from_ends(run, left, right) }
  proof bounds.points_bound_their_span(@curve, run, left, right)
  if not @would_replace(@curve.bound_over_points(left, right), left.input) { return }
  middle = @curve.point(run, (left.input + right.input) / 2)
  @try_point(middle)
  @try_between_points(run, left, middle)
  @try_between_points(run, middle, right)
}

// Where the answer doesn't change, the worst errors are next to the ends, so this works inward.
fn Trial.try_from_ends(edit self, run: Run, first: Point, last: Point) {
  proved require @curve.has_points(run, first, last)
  claim @covers(first.input + 1, last.input - 1)

  var left = first, right = last
  while right.input - left.input >= 2
      and @would_replace(@curve.bound_over_points(left, right), left.input) {
    invariant @curve.has_points(run, left, right)
    invariant @covers(first.input + 1, left.input) and @covers(right.input, last.input - 1)
    decreases right.input - left.input

    if right.error() > left.error() {
      right = @curve.point(run, right.input - 1)
      @try_point(right)
    } else {
      left = @curve.point(run, left.input + 1)
      @try_point(left)
    }
  }

  proof bounds.points_bound_their_span(@curve, run, left, right)
}

fn Trial.try_point(edit self, point: Point) {
  proved require @curve.has_point(point)
  claim @covers(point.input, point.input)

  if not @would_replace(@curve.bound_at(point), point.input) { return }
  accurate = accurate_root(@float().decode(point.input), @curve.trick.root)
  @record(point.input, relative_error(point.answer, accurate))
}

fn Trial.record(edit self, input: u16, error: RelativeError) {
  proved require @float().is_normal(input) and error == @curve.error_at(input)

  if @would_replace(error, input) { (@worst_error, @worst_input) = (error, input) }
}
