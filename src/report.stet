// Puts a search's findings into words and pictures.
import ./ball { Ball }
import ./float16 { Float }
import ./scorer { Score }
import ./search { Findings, Range }
import ./trick { RelativeError, Trick }

// The balls stand a column apart. Below them are a blank line and their captions.
const right_column = ball.width + 1
const line_width = right_column + ball.width
const picture_height = ball.height + 2

// A run is so short that each new size of heap block shows in its time, as a page fault. So the
// summary grows in one block, and the picture is on the stack.
const usual_summary_size = 512

const edge_note =
  "\nNote      the winner is at the range's edge, so a larger --radius may do better"

const useless_note = "\nNote      the winner is 100% or more off for some input, so don't use it"

fn refine_note(unrefined_winner: Score) -> Text {
  // It ends in a percentage or "infinite", so it can't be taken for either of the other notes.
  claim result.bytes.last() is some('%' | 'e')

  (magic, error) = (hex(unrefined_winner.magic), percent(unrefined_winner.error))
  "\nNote      without --refine, {magic} does better, at {error}"
}

// `unrefined_winner` is the range's winner without the Newton step. For a trick that takes no step,
// that's the findings' own.
pub fn summary(trick: Trick, range: Range, findings: Findings, unrefined_winner: Score) -> Text {
  // Its last line says not to use the winner exactly when that's 100% or more off.
  claim result.ends_with(useless_note) == (findings.winner.error >= 1.0)

  // Apart from that line, it ends by naming the unrefined winner exactly when that has less error.
  spec warning = if findings.winner.error >= 1.0 { useless_note } else { "" }
  spec is_beaten = unrefined_winner.error < findings.winner.error
  claim result.ends_with(refine_note(unrefined_winner) + warning) == is_beaten

  // Apart from those two, it ends with the note about the edge exactly when the winner is the
  // range's lowest or highest constant.
  spec advice = if is_beaten { refine_note(unrefined_winner) } else { "" }
  claim result.ends_with(edge_note + advice + warning)
    == [range.low, range.high].has(findings.winner.magic)

  var text = figures(trick, range, findings)
  if findings.winner.magic == range.low or findings.winner.magic == range.high {
    text.add(edge_note)
  }

  if unrefined_winner.error < findings.winner.error { text.add(refine_note(unrefined_winner)) }
  if findings.winner.error >= 1.0 { text.add(useless_note) }
  text
}

// The summary's lines before any notes.
fn figures(trick: Trick, range: Range, findings: Findings) -> Text {
  // It ends in a number, so it can't end as a note does by chance.
  claim result.bytes.last() is some(last) and last is not 'r' | '%' | 'e' | 't'

  refinement = if trick.is_refined { ", then one Newton step in 64 bits" } else { "" }
  float = trick.float
  (name, colon) = if float is :invented { ("", "") } else { (float.name, ": ") }
  (exponent, mantissa, bias) = (float.exponent_bits(), float.mantissa_bits, float.bias)
  tried_count = findings.tried_count(range)
  tried = tried_count.with_noun("constant")
  finished = findings.finishers.size.with_commas()
  dropped = (tried_count - findings.finishers.size).with_commas()
  var text = ""
  text.reserve(usual_summary_size)
  text.add("""
    Target    x^(-1/{trick.root}), guessed as magic - bits(x) / {trick.root}{refinement}
    Float     {name}{colon}1 sign, {exponent} exponent and {mantissa} mantissa bits, bias {bias}
    Inputs    all {float.normal_count().with_commas()} positive normals
    Range     {hex(range.low)} to {hex(range.high)}, around the estimate {hex(trick.estimate())}
    Tried     {tried}: {finished} fully scored, {dropped} dropped
    """)

  add_score(edit text, "Winner ", float, findings.winner)
  if findings.mine is some(score) { add_score(edit text, "Yours  ", float, score) }
  add_score(edit text, "Poorest", float, findings.poorest)

  text
}

fn add_score(edit text: Text, title: Str, float: Float, score: Score) {
  text.add("\n{title}   {hex(score.magic)}, worst error {percent(score.error)} at x = ")
  text.add_f64(float.decode(score.worst_input))
}

// Lines of ASCII, each with its newline.
pub type Picture { buffer: [u8; picture_height * (line_width + 1)], size: Size }

pub fn Picture.bytes(self) -> [u8] { @buffer[..@size] }

fn lit_by(trick: Trick, magic: u16) -> Ball {
  claim result.is_lit_by(trick.float, input => trick.apply(magic, input))

  Ball.new(trick.float, input => trick.apply(magic, input))
}

// The first rows of two balls, with a space between them, and none at a line's end.
spec fn side_by_side(left: Ball, right: Ball, rows: Int) -> [u8] {
  require 0 <= rows <= ball.height

  if rows == 0 { return [] }
  line = left.row(rows - 1) + [' '] + right.row(rows - 1)
  side_by_side(left, right, rows - 1) + line.trim_end() + ['\n']
}

// It ends by warning of an infinite error exactly when the constant has one.
spec fn is_honest_caption(line: [u8], score: Score) -> Bool {
  line.trim_end().ends_with(" (infinite error)") == (score.error == F64.infinity())
}

// Draws the winner's ball on the left, and the poorest's on the right.
pub fn balls(trick: Trick, findings: Findings) -> Picture {
  // The two balls differ only in the constant that lights them.
  spec drawing = side_by_side(
    lit_by(trick, findings.winner.magic),
    lit_by(trick, findings.poorest.magic),
    ball.height,
  )

  claim drawing.is_prefix_of(result.bytes())

  // After a blank line, the caption under each ball is honest about that ball's constant.
  spec captions = result.bytes()[drawing.size + 1..]
  claim is_honest_caption(captions[..ball.width], findings.winner)
  claim is_honest_caption(captions[right_column..], findings.poorest)

  (left, right) = (lit_by(trick, findings.winner.magic), lit_by(trick, findings.poorest.magic))
  var picture = Picture { buffer: [0; picture_height * (line_width + 1)], size: 0 }
  for row in 0..ball.height {
    invariant picture.size <= picture.buffer.size
      and picture.bytes() == side_by_side(left, right, row)

    picture.add_line((edit line) => {
      left.draw_row(row, edit line[..ball.width])
      right.draw_row(row, edit line[right_column..])
    })
  }

  picture.add_line((edit _) => {})
  picture.add_captions(findings)
  picture
}

fn Picture.add_captions(edit self, findings: Findings) {
  claim @size <= @buffer.size and (old self).bytes().is_prefix_of(@bytes())
  claim old @size + right_column <= @size
  claim is_honest_caption(@bytes()[old @size..][..ball.width], findings.winner)
  claim is_honest_caption(@bytes()[old @size..][right_column..], findings.poorest)

  @add_line((edit line) => {
    draw_caption("winner", findings.winner, edit line[..ball.width])
    draw_caption("poorest", findings.poorest, edit line[right_column..])
  })
}

// `draw` is given a line of spaces, and those that it leaves at the end are dropped.
fn Picture.add_line(edit self, draw: fn(edit [u8])) {
  edit line = @buffer[@size..][..line_width]
  line.fill(' ')
  draw(edit line)
  @size += line.trim_end().size
  @buffer[@size] = '\n'
  @size += 1
}

// The tiles only ask for roots of numbers near 1, so a ball can look sound despite any error.
fn draw_caption(title: Str, score: Score, edit line: [u8]) {
  proved require every symbol in line { symbol == ' ' }
  claim is_honest_caption(line, score) and not line.trim_end().is_empty()

  warning = if score.error.is_finite() { "" } else { " (infinite error)" }
  caption = "{title} {hex(score.magic)}{warning}"
  line[(line.size - caption.size) / 2..][..caption.size].copy_from(caption)

  // The line ends where the caption does, which is in a hex digit unless there's a warning.
  spec end = (line.size - caption.size) / 2 + caption.size
  prove line[end - 1] == caption[caption.size - 1]
}

fn hex(magic: u16) -> Text {
  claim result.bytes.last() is some('0'..='9' | 'a'..='f')

  "0x{magic.hex(4)}"
}

fn percent(error: RelativeError) -> Text {
  if error.is_finite() { "{(100.0 * error).to_fixed(4)}%" } else { "infinite" }
}

expect percent(0.034212345) == "3.4212%"
expect percent(F64.infinity()) == "infinite"

test "the warning goes by the unrounded error, and exactly 100% gets it" {
  (error, is_warned) = each((1.0.nextafter(0.0), false), (1.0, true))
  score = Score { magic: 1, error, worst_input: 0x4000 }
  findings = Findings { winner: score, poorest: score, finishers: [score] }
  text = summary(Trick { root: 2 }, Range { low: 0, high: 2 }, findings, score)
  expect text.contains("worst error 100.0000%") and text.contains("don't use it") == is_warned
}

test "the note about --refine goes by the unrounded errors, and equal ones don't get it" {
  (refined, unrefined, is_noted) = each(
    (0.25, 0.25.nextafter(0.0), true),
    (0.25, 0.25, false),
    (0.25, 0.25.nextafter(1.0), false),
    (F64.infinity(), 2.0, true),
    (F64.infinity(), F64.infinity(), false),
  )

  score = Score { magic: 1, error: refined, worst_input: 0x4000 }
  findings = Findings { winner: score, poorest: score, finishers: [score] }
  (trick, range) = (Trick { root: 2, is_refined: true }, Range { low: 0, high: 2 })
  text = summary(trick, range, findings, Score { ..score, error: unrefined })
  expect text.contains("without --refine") == is_noted
}
