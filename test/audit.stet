// Tries every constant on every input, for the float and each of the roots on the command line.
// That takes two billion answers for each trick, so it's a program, which is optimized, and not a
// test. With no arguments, it tries a sample of the constants for many tricks, in every float.
// With the argument `all`, it tries them all for 20 roots in each float, which takes hours.
import error
import parallel
import /src/bounds { Curve, Run }
import /src/float16 { Float, sign_bit }
import /src/scales { Scales }
import /src/scorer { Score, Scorer }
import /src/search { Range, search }
import /src/survivors { Suspect, can_flip }
import /src/trick { Root, Trick, accurate_root }

const constant_count = 65_536

// A prime, so that the sample falls at all positions in an octave.
const sample_stride = 251

// The roots around those at which a run first fills an octave, and first holds every input.
fn edge_roots(float: Float) -> List<Root> {
  (octave, last) = (float.octave(), Int(float.last_normal()))
  [octave - 1, octave, octave + 1, last, last + 1]
}

fn sampled_roots(float: Float) -> List<Root> {
  var roots: List<Root> = [1, 2, 3, 4, 5, 7, 10, 33, 100, 127, 128, 1000, 5000, 100_000]
  for root in edge_roots(float) + [1 << 30, 1 << 46] { roots.push_unique(root) }
  roots
}

fn fully_audited_roots(float: Float) -> List<Root> {
  var roots: List<Root> = [1, 2, 3, 4, 5, 6, 7, 8, 9, 10, 11, 12, 100, 1000, 100_000]
  roots.append(edge_roots(float))
  roots
}

pub type Audit { trick: Trick, scales: Scales, scorer: Scorer, accurate_roots: List<F64> }

fn main() {
  name = Env.args().first() else return check_samples()
  if name == "all" { return check_all_roots() }
  float = Float.from_name(name) else fail error.other("the first argument names a float")
  for word in Env.args()[1..] {
    number = word.to_int() else fail error.other("a root is a whole number")
    root = Root.of(number) else fail error.other("a root is 1 or more")
    check_root(float, root)
  }
}

fn check_all_roots() {
  for float in Float.all {
    for root in fully_audited_roots(float) {
      check_root(float, root)
      Log.line("{float.name} passed for a root of {root}")
    }
  }
}

fn check_root(float: Float, root: Root) {
  for is_refined in [false, true] { Audit.new(Trick { root, is_refined, float }).check_all() }
}

fn check_samples() {
  for float in Float.all {
    for root in sampled_roots(float) {
      for is_refined in [false, true] {
        Audit.new(Trick { root, is_refined, float }).check_sample()
      }
    }
  }
}

pub fn Audit.new(trick: Trick) -> Audit {
  accurate_roots = List.filled_by(
    trick.float.normal_count(),
    at => accurate_root(trick.float.decode(input_at(trick.float, at)), trick.root),
  )

  Audit {
    trick,
    scales: Scales.new(trick.float, trick.root),
    scorer: Scorer.new(trick),
    accurate_roots,
  }
}

pub fn Audit.check_all(self) {
  scores = parallel.filled_by(constant_count, magic => @check_constant(u16(magic)))
  @check_searches(scores)
  _ = parallel.filled_by(
    @trick.float.normal_count(),
    at => @check_sides(input_at(@trick.float, at)),
  )
}

fn Audit.check_sample(self) {
  _ = parallel.filled_by(constant_count / sample_stride, step => {
    @check_constant(@trick.estimate() +% u16(step * sample_stride))
  })

  // That stride is nearly two of bfloat16's octaves, so these fill in the default range.
  octave = @trick.float.octave()
  _ = parallel.filled_by(32, step => {
    @check_constant(u16(@trick.estimate() - octave + step * (octave / 16 + 1)))
  })

  _ = parallel.filled_by(
    @trick.float.normal_count() / sample_stride,
    step => @check_sides(input_at(@trick.float, step * sample_stride)),
  )
}

// Returns the constant's true score.
fn Audit.check_constant(self, magic: u16) -> Score {
  errors =
    List.filled_by(@trick.float.normal_count(), at => @error(magic, input_at(@trick.float, at)))
  @check_run_bounds(magic, errors)
  var score = Score { magic, error: 0.0, worst_input: @trick.float.first_normal() }
  for at, found in errors {
    if found > score.error {
      score = Score { magic, error: found, worst_input: input_at(@trick.float, at) }
    }
  }

  if @scorer.score(magic, score.error) != :scored(score) { @refute("the score isn't {score}") }
  score
}

// Checks the premise `Curve.runs_are_bounded`.
fn Audit.check_run_bounds(self, magic: u16, errors: [F64]) {
  curve = Curve { trick: @trick, scales: @scales, magic }
  var stretch = List<Run>()
  for quotient in Int(@trick.float.first_normal()) / @trick.root
      ..=Int(@trick.float.last_normal()) / @trick.root {
    run = curve.run(quotient)
    if stretch.last() is some(previous) and not curve.is_smooth(previous, run) {
      @check_stretch(curve, stretch, errors)
      stretch.clear()
    }

    stretch.push(run)
  }

  @check_stretch(curve, stretch, errors)
}

// There are too many spans to try them all. But a bound only grows with its ends' errors and with
// its width, so no span's is lower than that of one of its runs, with the least error on each side.
fn Audit.check_stretch(self, curve: Curve, runs: [Run], errors: [F64]) {
  var least_from = runs.map(run => run.error), least_so_far = F64.infinity()
  for at in reverse 1..runs.size { least_from[at - 1] = min(least_from[at - 1], least_from[at]) }
  for at, run in runs {
    least_so_far = min(least_so_far, run.error)
    (left, right) = (Run { ..run, error: least_so_far }, Run { ..run, error: least_from[at] })
    bound = curve.bound_over_runs(left, right)
    if not errors[
      run.first - @trick.float.first_normal()..=run.last - @trick.float.first_normal()
    ].all(found => found <= bound) {
      @refute("constant {curve.magic} exceeds a bound of {bound} in {run}")
    }
  }
}

// Checks the premise `step_keeps_sides`, for every pair of guesses.
fn Audit.check_sides(self, input: u16) {
  if not @trick.is_refined { return }  // Without the step, it's proved.
  suspect = Suspect.new(@trick, input)
  quotient = u16(Int(input) / @trick.root)
  for sign in [0, sign_bit] {
    misses = List.filled_by(sign_bit, bits => suspect.miss(@trick, (sign | u16(bits)) +% quotient))
    var holds = sign == 0 or can_flip(@trick) or misses.all(miss => miss.error >= 1.0)
    var least_below = F64.infinity(), least_above = F64.infinity()
    for miss in misses {
      if miss.side is :too_small and least_below < min(miss.error, 1.0) { holds = false }
      least_below = min(least_below, miss.error)
    }

    for miss in reverse misses {
      if miss.side is :too_large and least_above < min(miss.error, 1.0) { holds = false }
      least_above = min(least_above, miss.error)
    }

    if not holds { @refute("input {input} could drop a constant without cause") }
  }
}

// Tries every radius until the range is full, and so every search that a command line can ask for.
fn Audit.check_searches(self, scores: [Score]) {
  center = @trick.estimate()
  var best = scores[center], winners = List<Score>()
  for radius in 0..=Int(max(center, 0xffff - center)) {
    range = Range.around(center, radius)
    if scores[range.low].error <= best.error { best = scores[range.low] }
    if scores[range.high].error < best.error { best = scores[range.high] }
    winners.push(best)
  }

  _ = parallel.filled_by(winners.size, radius => {
    range = Range.around(center, radius)
    findings = search(@scorer, range)
    if findings.winner != winners[radius] {
      @refute("the winner of {range} isn't {winners[radius]}")
    }

    for score in findings.finishers {
      if score != scores[score.magic] { @refute("{range} has the untrue {score}") }
    }
  })
}

fn Audit.error(self, magic: u16, input: u16) -> F64 {
  accurate = @accurate_roots[input - @trick.float.first_normal()]
  answer = @trick.float.decode(@trick.apply(magic, input))
  if answer.is_finite() { (answer - accurate).abs() / accurate } else { F64.infinity() }
}

fn Audit.refute(self, finding: Str) { fail error.other("for {@trick}, {finding}") }

fn input_at(float: Float, position: Int) -> u16 { u16(float.first_normal() + position) }
