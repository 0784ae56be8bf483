// Reads the command line.
import cli
import system { Setting }
import ./float16 { Float }
import ./hex { Hex }
import ./trick { Root }

pub type Radius = Int where it >= 0, "must be 0 or more"

// Searches for the magic constant that best approximates x^(-1/ROOT) in a 16-bit float,
// and lights two disco balls with the best and the poorest that it scored.
pub data Options {
  root: Root = 2,            // 1 for a reciprocal, 2 (the default) for a square root's, and so on
  float: Float = :invented,  // the float to work in
  radius: Radius?,           // try the constants within N of the estimate (one doubling by default)
  refine: Bool,              // follow each guess with one step of Newton's method
  mine: Hex?,                // also score this constant of your own, such as 0x5a00
}

Options is cli.Cli {
  root as "ROOT", float as "--float NAME", mine as "--mine HEX"
}

// Fails if the command line is invalid. If it asks for help, this prints that and ends the program.
pub fn Options.read() -> Options {
  usual_options(Env.args()) else cli.read<Options>("prospector")
}

// Reads a valid command line that's spelled in the usual way, and returns none for any other. The
// general parser takes about as long as a search does, so it's kept for help, errors and the rest.
fn usual_options(words: [Setting]) -> Options? {
  var options = Options { radius: none, refine: false, mine: none }, has_root = false, at = 0
  while at < words.size {
    if words[at] == "--refine" {
      options.refine = true
    } else if words[at] == "--radius" {
      at += 1
      value = try words.get(at)
      options.radius = try Radius.of(try value.parse_digits(10))
    } else if words[at] == "--float" {
      at += 1
      options.float = try Float.from_name(try words.get(at))
    } else if words[at] == "--mine" {
      at += 1
      options.mine = try Hex.read(try words.get(at))
    } else if not has_root {
      options.root = try Root.of(try words[at].parse_digits(10))
      has_root = true
    } else {
      return none
    }

    at += 1
  }

  options
}
