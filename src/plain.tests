// The slow and obvious versions, which take no bounds and skip nothing on trust.
import random
import ./ball { Ball }
import ./float16 { Float }
import ./scorer { Score }
import ./trick { Trick }

fn error_at(trick: Trick, magic: u16, input: u16) -> F64 {
  accurate = trick.float.decode(input).pow(-1.0 / F64(trick.root))
  answer = trick.float.decode(trick.apply(magic, input))
  if answer.is_finite() { (answer - accurate).abs() / accurate } else { F64.infinity() }
}

table smallest_normal(float: Float) -> F64 {
  :invented => 1.0 / 128.0
  :half     => 0.00006103515625
  :bfloat16 => 1.1754943508222875e-38
}

pub fn score(trick: Trick, magic: u16) -> Score {
  var worst = -1.0, worst_input: u16 = 0
  for input in u16(0)..=0xffff {
    x = trick.float.decode(input)
    if not (smallest_normal(trick.float) <= x < F64.infinity()) { continue }
    error = error_at(trick, magic, input)
    if error > worst { (worst, worst_input) = (error, input) }
  }

  Score { magic, error: worst, worst_input }
}

// Of the constants with the least error, this returns the lowest.
pub fn winner(trick: Trick, low: u16, high: u16) -> Score {
  var best = score(trick, low)
  for magic in low..=high {
    candidate = score(trick, magic)
    if candidate.error < best.error { best = candidate }
  }

  best
}

// Lists the range from its low end in long strides, and then fills the gaps.
pub fn coarse_to_fine(low: u16, high: u16) -> List<u16> {
  ascending = List.filled_by(Int(high - low) + 1, offset => u16(low + offset))
  ascending.sorted_by(magic => -(magic - low).trailing_zeros())
}

// Returns the scores of the constants that are no worse than any before them, from coarse to fine.
// It tries each constant by itself, on each input in turn, until one drops it.
pub fn finishers(trick: Trick, low: u16, high: u16) -> List<Score> {
  var found = List<Score>(), best = F64.infinity(), suspect = trick.float.first_normal()
  for magic in coarse_to_fine(low, high) {
    if error_at(trick, magic, suspect) > best { continue }
    if first_input_over(best, trick, magic) is some(input) {
      suspect = input
    } else {
      finisher = score(trick, magic)
      best = finisher.error
      found.push(finisher)
    }
  }

  found
}

fn first_input_over(limit: F64, trick: Trick, magic: u16) -> u16? {
  for input in trick.float.first_normal()..=trick.float.last_normal() {
    if error_at(trick, magic, input) > limit { return input }
  }

  none
}

pub fn rows(lit: Ball) -> List<Text> {
  List.filled_by(ball.height, row => {
    var line = List.filled(ball.width, u8(0))
    lit.draw_row(row, edit line)
    line.into_text() else panic("a ball is ASCII")
  })
}

pub fn ball_rows(trick: Trick, magic: u16) -> List<Text> {
  rows(Ball.new(trick.float, input => trick.apply(magic, input)))
}

fn percent(error: F64) -> Text {
  if error.is_finite() { "{(error * 100.0).to_fixed(4)}%" } else { "infinite" }
}

pub fn score_line(float: Float, shown: Score) -> Text {
  error = percent(shown.error)
  "0x{shown.magic.hex(4)}, worst error {error} at x = {float.decode(shown.worst_input)}"
}

table float_description(float: Float) -> Str {
  :invented => "1 sign, 4 exponent and 11 mantissa bits, bias 8"
  :half     => "half: 1 sign, 5 exponent and 10 mantissa bits, bias 15"
  :bfloat16 => "bfloat16: 1 sign, 8 exponent and 7 mantissa bits, bias 127"
}

// These lines have all that a reader needs in order to get the same errors in their own code.
fn heading(trick: Trick) -> List<Text> {
  step = if trick.is_refined { ", then one Newton step in 64 bits" } else { "" }
  [
    "Target    x^(-1/{trick.root}), guessed as magic - bits(x) / {trick.root}{step}",
    "Float     {float_description(trick.float)}",
    "Inputs    all {trick.float.normal_count().with_commas()} positive normals",
  ]
}

// It's centered under a ball, or else half a column to the left.
pub fn caption(title: Str, shown: Score) -> Text {
  var text = "{title} 0x{shown.magic.hex(4)}"
  if shown.error == F64.infinity() { text.add(" (infinite error)") }
  " ".repeat((ball.width - text.size) / 2) + text
}

fn best_of(scores: [Score]) -> Score { scores.sorted_by(found => (found.error, found.magic))[0] }

pub fn poorest_of(scores: [Score]) -> Score {
  scores.sorted_by(found => (-found.error, found.magic))[0]
}

fn notes(trick: Trick, low: u16, high: u16, best: Score) -> List<Text> {
  var lines = List<Text>()
  if not (low < best.magic < high) {
    lines.push("Note      the winner is at the range's edge, so a larger --radius may do better")
  }

  if trick.is_refined {
    rival = best_of(finishers(Trick { ..trick, is_refined: false }, low, high))
    if rival.error < best.error {
      (magic, error) = (rival.magic.hex(4), percent(rival.error))
      lines.push("Note      without --refine, 0x{magic} does better, at {error}")
    }
  }

  if not (best.error < 1.0) {
    lines.push("Note      the winner is 100% or more off for some input, so don't use it")
  }

  lines
}

fn picture(trick: Trick, best: Score, poorest: Score) -> List<Text> {
  (left, right) = (ball_rows(trick, best.magic), ball_rows(trick, poorest.magic))
  balls = List.filled_by(ball.height, row => Text("{left[row]} {right[row]}".trim_end()))
  balls + ["", caption("winner", best).pad_end(ball.width + 1) + caption("poorest", poorest)]
}

// Returns all the lines that the program should print.
pub fn report(trick: Trick, radius: Int, mine: u16?) -> List<Text> {
  center = trick.estimate()
  (low, high) = (u16(max(center - radius, 0)), u16(min(center + radius, 0xffff)))
  var scored = finishers(trick, low, high)
  best = best_of(scored)
  var candidates = Set.of(coarse_to_fine(low, high)), yours = List<Text>()
  if mine is some(magic) {
    own = score(trick, magic)
    candidates.add(magic)
    scored.push_unique(own)
    yours.push("Yours     {score_line(trick.float, own)}")
  }

  poorest = poorest_of(scored)
  tried = candidates.size.with_noun("constant")
  dropped = (candidates.size - scored.size).with_commas()
  var figures: List<Text> = [
    "Range     0x{low.hex(4)} to 0x{high.hex(4)}, around the estimate 0x{center.hex(4)}",
    "Tried     {tried}: {scored.size.with_commas()} fully scored, {dropped} dropped",
    "Winner    {score_line(trick.float, best)}",
  ]

  figures.append(yours)
  figures.push("Poorest   {score_line(trick.float, poorest)}")
  heading(trick) + figures + notes(trick, low, high, best) + [""] + picture(trick, best, poorest)
}

// Generated roots are mostly tiny or huge, and generated constants mostly wild. This picks a root
// of any number of bits, and more often than not a constant that's close to its estimate.
pub fn any_trick_and_magic(seed: u64, float: Float) -> (Trick, u16) {
  var rng = random.new(seed)
  bits = 1 + rng.below(if rng.below(4) == 0 { 62 } else { 13 })
  trick = Trick { root: 1 + rng.below(1 << bits), is_refined: rng.below(2) == 0, float }
  spread = [16, float.octave() / 8, float.octave() * 2, 65_536, 65_536][rng.below(5)]
  (trick, u16.wrap(trick.estimate() + rng.below(spread) - spread / 2))
}

// Turns a generated number into the bits of a positive normal.
pub fn normal_at(float: Float, position: u16) -> u16 {
  float.first_normal() + position % u16(float.normal_count())
}
