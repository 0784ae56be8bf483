// Puts a search's findings into words.
import ./float16 { Float }
import ./hex { hex }
import ./scorer { Score }
import ./search { Findings, Range }
import ./trick { RelativeError, Trick }

// A run is so short that each new size of heap block shows in its time, as a page fault. So the
// summary grows in one block.
const usual_summary_size = 512

// What a reader is told after the figures.
type Note = winner_at_edge | better_without_step(Score) | useless_winner

fn Note.line(self) -> Text {
  // It's one whole line.
  claim result.starts_with("\nNote") and not result.bytes[1..].has('\n')

  match self {
    :winner_at_edge =>
      "\nNote      the winner is at the range's edge, so a larger --radius may do better"
    :better_without_step(rival) =>
      "\nNote      without --refine, {hex(rival.magic)} does better, at {percent(rival.error)}"
    :useless_winner => "\nNote      the winner is 100% or more off for some input, so don't use it"
  }
}

// The lines of the notes that are due, in their order.
spec fn due_notes(range: Range, winner: Score, unrefined_winner: Score?) -> [u8] {
  edge = if [range.low, range.high].has(winner.magic) { Note.winner_at_edge.line() } else { "" }
  advice = if unrefined_winner is some(rival) and rival.error < winner.error {
    Note.better_without_step(rival).line()
  } else {
    ""
  }

  warning = if winner.error >= 1.0 { Note.useless_winner.line() } else { "" }
  edge.bytes + advice.bytes + warning.bytes
}

// `unrefined_winner` is the range's winner without the Newton step, if the trick takes that step.
pub fn summary(trick: Trick, range: Range, findings: Findings, unrefined_winner: Score?) -> Text {
  // After the poorest's line come the notes that are due, and nothing else.
  spec notes = due_notes(range, findings.winner, unrefined_winner)
  claim result.ends_with(notes)
  claim last_line(result.bytes[..result.size - notes.size]).starts_with("Poorest")

  winner = findings.winner
  var text = figures(trick, range, findings)
  if winner.magic == range.low or winner.magic == range.high {
    text.add(Note.winner_at_edge.line())
  }

  if unrefined_winner is some(rival) and rival.error < winner.error {
    text.add(Note.better_without_step(rival).line())
  }

  if winner.error >= 1.0 { text.add(Note.useless_winner.line()) }
  text
}

// The summary's lines before any notes.
fn figures(trick: Trick, range: Range, findings: Findings) -> Text {
  claim last_line(result).starts_with("Poorest")

  refinement = if trick.is_refined { ", then one Newton step in 64 bits" } else { "" }
  float = trick.float
  (name, colon) = if float is :invented { ("", "") } else { (float.name, ": ") }
  (exponent, mantissa, bias) = (float.exponent_bits(), float.mantissa_bits, float.bias)
  tried_count = findings.tried_count(range)
  tried = tried_count.with_noun("constant")
  finished = findings.finishers.size.with_commas()
  dropped = (tried_count - findings.finishers.size).with_commas()
  var text = ""
  text.reserve(usual_summary_size)
  text.add("""
    Target    x^(-1/{trick.root}), guessed as magic - bits(x) / {trick.root}{refinement}
    Float     {name}{colon}1 sign, {exponent} exponent and {mantissa} mantissa bits, bias {bias}
    Inputs    all {float.normal_count().with_commas()} positive normals
    Range     {hex(range.low)} to {hex(range.high)}, around the estimate {hex(trick.estimate())}
    Tried     {tried}: {finished} fully scored, {dropped} dropped
    """)

  add_score(edit text, "Winner ", float, findings.winner)
  if findings.mine is some(score) { add_score(edit text, "Yours  ", float, score) }
  add_score(edit text, "Poorest", float, findings.poorest)

  text
}

fn add_score(edit text: Text, title: Str, float: Float, score: Score) {
  claim if not title.has('\n') { last_line(text).starts_with(title) }

  text.add("\n{title}   {hex(score.magic)}, worst error {percent(score.error)} at x = ")
  text.add_f64(float.decode(score.worst_input))
}

spec fn last_line(text: [u8]) -> [u8] { text[(text.find_last('\n') else -1) + 1..] }

fn percent(error: RelativeError) -> Text {
  claim not result.has('\n')

  if error.is_finite() { "{(100.0 * error).to_fixed(4)}%" } else { "infinite" }
}
