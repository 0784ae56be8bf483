// Draws the two balls side by side, with a caption under each.
import ./ball { Ball }
import ./hex { hex }
import ./scorer { Score }
import ./search { Findings }
import ./trick { Trick }

// The balls stand a column apart. Below them are a blank line and their captions.
const right_column = ball.width + 1
const line_width = right_column + ball.width
const picture_height = ball.height + 2

// Lines of ASCII, each with its newline. They're on the stack, since a run is so short that a new
// size of heap block would show in its time.
pub type Picture { buffer: [u8; picture_height * (line_width + 1)], size: Size }

pub fn Picture.bytes(self) -> [u8] { @buffer[..@size] }

fn lit_by(trick: Trick, magic: u16) -> Ball {
  claim result.is_lit_by(trick.float, input => trick.apply(magic, input))

  Ball.new(trick.float, input => trick.apply(magic, input))
}

// The first rows of two balls, with a space between them, and none at a line's end.
spec fn side_by_side(left: Ball, right: Ball, rows: Int) -> [u8] {
  require 0 <= rows <= ball.height

  if rows == 0 { return [] }
  line = left.row(rows - 1) + [' '] + right.row(rows - 1)
  side_by_side(left, right, rows - 1) + line.trim_end() + ['\n']
}

// It ends by warning of an infinite error exactly when the constant has one.
spec fn is_honest_caption(line: [u8], score: Score) -> Bool {
  line.trim_end().ends_with(" (infinite error)") == (score.error == F64.infinity())
}

// Draws the winner's ball on the left, and the poorest's on the right.
pub fn balls(trick: Trick, findings: Findings) -> Picture {
  // The two balls differ only in the constant that lights them.
  spec drawing = side_by_side(
    lit_by(trick, findings.winner.magic),
    lit_by(trick, findings.poorest.magic),
    ball.height,
  )

  claim drawing.is_prefix_of(result.bytes())

  // After a blank line, the caption under each ball is honest about that ball's constant.
  spec captions = result.bytes()[drawing.size + 1..]
  claim is_honest_caption(captions[..ball.width], findings.winner)
  claim is_honest_caption(captions[right_column..], findings.poorest)

  (left, right) = (lit_by(trick, findings.winner.magic), lit_by(trick, findings.poorest.magic))
  var picture = Picture { buffer: [0; picture_height * (line_width + 1)], size: 0 }
  for row in 0..ball.height {
    invariant picture.size <= picture.buffer.size
      and picture.bytes() == side_by_side(left, right, row)

    picture.add_line((edit line) => {
      left.draw_row(row, edit line[..ball.width])
      right.draw_row(row, edit line[right_column..])
    })
  }

  picture.add_line((edit _) => {})
  picture.add_captions(findings)
  picture
}

fn Picture.add_captions(edit self, findings: Findings) {
  claim @size <= @buffer.size and (old self).bytes().is_prefix_of(@bytes())
  claim old @size + right_column <= @size
  claim is_honest_caption(@bytes()[old @size..][..ball.width], findings.winner)
  claim is_honest_caption(@bytes()[old @size..][right_column..], findings.poorest)

  @add_line((edit line) => {
    draw_caption("winner", findings.winner, edit line[..ball.width])
    draw_caption("poorest", findings.poorest, edit line[right_column..])
  })
}

// `draw` is given a line of spaces, and those that it leaves at the end are dropped.
fn Picture.add_line(edit self, draw: fn(edit [u8])) {
  edit line = @buffer[@size..][..line_width]
  line.fill(' ')
  draw(edit line)
  @size += line.trim_end().size
  @buffer[@size] = '\n'
  @size += 1
}

// The tiles only ask for roots of numbers near 1, so a ball can look sound despite any error.
fn draw_caption(title: Str, score: Score, edit line: [u8]) {
  proved require every symbol in line { symbol == ' ' }
  claim is_honest_caption(line, score) and not line.trim_end().is_empty()

  warning = if score.error.is_finite() { "" } else { " (infinite error)" }
  caption = "{title} {hex(score.magic)}{warning}"
  line[(line.size - caption.size) / 2..][..caption.size].copy_from(caption)

  // The line ends where the caption does, which is in a hex digit unless there's a warning.
  spec end = (line.size - caption.size) / 2 + caption.size
  prove line[end - 1] == caption[caption.size - 1]
}
