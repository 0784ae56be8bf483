// Puts a search's findings into words.
import ./float16 { Float }
import ./hex { hex }
import ./scorer { Score }
import ./search { Findings, Range }
import ./trick { RelativeError, Trick }

// A run is so short that each new size of heap block shows in its time, as a page fault. So the
// summary grows in one block.
const usual_summary_size = 512

const edge_note =
  "\nNote      the winner is at the range's edge, so a larger --radius may do better"

const useless_note = "\nNote      the winner is 100% or more off for some input, so don't use it"

fn refine_note(unrefined_winner: Score) -> Text {
  // It ends in a percentage or "infinite", so it can't be taken for either of the other notes.
  claim result.bytes.last() is some('%' | 'e')

  (magic, error) = (hex(unrefined_winner.magic), percent(unrefined_winner.error))
  "\nNote      without --refine, {magic} does better, at {error}"
}

// `unrefined_winner` is the range's winner without the Newton step. For a trick that takes no step,
// that's the findings' own.
pub fn summary(trick: Trick, range: Range, findings: Findings, unrefined_winner: Score) -> Text {
  // Its last line says not to use the winner exactly when that's 100% or more off.
  claim result.ends_with(useless_note) == (findings.winner.error >= 1.0)

  // Apart from that line, it ends by naming the unrefined winner exactly when that has less error.
  spec warning = if findings.winner.error >= 1.0 { useless_note } else { "" }
  spec is_beaten = unrefined_winner.error < findings.winner.error
  claim result.ends_with(refine_note(unrefined_winner) + warning) == is_beaten

  // Apart from those two, it ends with the note about the edge exactly when the winner is the
  // range's lowest or highest constant.
  spec advice = if is_beaten { refine_note(unrefined_winner) } else { "" }
  claim result.ends_with(edge_note + advice + warning)
    == [range.low, range.high].has(findings.winner.magic)

  var text = figures(trick, range, findings)
  if findings.winner.magic == range.low or findings.winner.magic == range.high {
    text.add(edge_note)
  }

  if unrefined_winner.error < findings.winner.error { text.add(refine_note(unrefined_winner)) }
  if findings.winner.error >= 1.0 { text.add(useless_note) }
  text
}

// The summary's lines before any notes.
fn figures(trick: Trick, range: Range, findings: Findings) -> Text {
  // It ends in a number, so it can't end as a note does by chance.
  claim result.bytes.last() is some(last) and last is not 'r' | '%' | 'e' | 't'

  refinement = if trick.is_refined { ", then one Newton step in 64 bits" } else { "" }
  float = trick.float
  (name, colon) = if float is :invented { ("", "") } else { (float.name, ": ") }
  (exponent, mantissa, bias) = (float.exponent_bits(), float.mantissa_bits, float.bias)
  tried_count = findings.tried_count(range)
  tried = tried_count.with_noun("constant")
  finished = findings.finishers.size.with_commas()
  dropped = (tried_count - findings.finishers.size).with_commas()
  var text = ""
  text.reserve(usual_summary_size)
  text.add("""
    Target    x^(-1/{trick.root}), guessed as magic - bits(x) / {trick.root}{refinement}
    Float     {name}{colon}1 sign, {exponent} exponent and {mantissa} mantissa bits, bias {bias}
    Inputs    all {float.normal_count().with_commas()} positive normals
    Range     {hex(range.low)} to {hex(range.high)}, around the estimate {hex(trick.estimate())}
    Tried     {tried}: {finished} fully scored, {dropped} dropped
    """)

  add_score(edit text, "Winner ", float, findings.winner)
  if findings.mine is some(score) { add_score(edit text, "Yours  ", float, score) }
  add_score(edit text, "Poorest", float, findings.poorest)

  text
}

fn add_score(edit text: Text, title: Str, float: Float, score: Score) {
  text.add("\n{title}   {hex(score.magic)}, worst error {percent(score.error)} at x = ")
  text.add_f64(float.decode(score.worst_input))
}

fn percent(error: RelativeError) -> Text {
  if error.is_finite() { "{(100.0 * error).to_fixed(4)}%" } else { "infinite" }
}
