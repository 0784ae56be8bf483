// Puts a search's findings into words and pictures.
import ./ball
import ./float16 { bias, decode, mantissa_bits, normal_count }
import ./scorer { Score }
import ./search { Findings, Range }
import ./trick { RelativeError, Trick }

pub fn summary(trick: Trick, range: Range, findings: Findings) -> Text {
  refinement = if trick.is_refined { ", then one Newton step" } else { "" }
  tried = range.size().with_noun("constant")
  finished = findings.finishers.size.with_commas()
  dropped = (range.size() - findings.finishers.size).with_commas()
  """
    Target    x^(-1/{trick.root}), guessed as magic - bits(x) / {trick.root}{refinement}
    Float     1 sign, 4 exponent and {mantissa_bits} mantissa bits, bias {bias}
    Inputs    all {normal_count.with_commas()} positive normals
    Range     {hex(range.low)} to {hex(range.high)}, around the estimate {hex(trick.estimate())}
    Tried     {tried}: {finished} fully scored, {dropped} dropped
    Winner    {describe(findings.winner)}
    Poorest   {describe(findings.poorest)}
    """
}

// Draws the winner's ball on the left, and the poorest's on the right.
pub fn balls(trick: Trick, findings: Findings) -> Text {
  left = captioned_ball(trick, "winner", findings.winner.magic)
  right = captioned_ball(trick, "poorest", findings.poorest.magic)
  List.filled_by(left.size, row => Text("{left[row]} {right[row]}".trim_end())).join("\n")
}

fn captioned_ball(trick: Trick, title: Str, magic: u16) -> List<Text> {
  caption = "{title} {hex(magic)}"
  centered = caption.pad_start((ball.width + caption.size) / 2).pad_end(ball.width)
  ball.draw(input => trick.apply(magic, input)) + ["", centered]
}

fn describe(score: Score) -> Text {
  "{hex(score.magic)}, worst error {percent(score.error)} at x = {decode(score.worst_input)}"
}

fn hex(magic: u16) -> Text { "0x{magic.hex(4)}" }

fn percent(error: RelativeError) -> Text {
  if error.is_finite() { "{(100.0 * error).to_fixed(4)}%" } else { "infinite" }
}

expect percent(0.034212345) == "3.4212%"
expect percent(F64.infinity()) == "infinite"
