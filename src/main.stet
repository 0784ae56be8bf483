import cli
import system { Setting, Stdout }
import ./float16 { Float }
import ./hex { Hex }
import ./picture
import ./report
import ./scorer { Scorer }
import ./search { Range, search }
import ./trick { Root, Trick }

type Radius = Int where it >= 0, "must be 0 or more"

// Searches for the magic constant that best approximates x^(-1/ROOT) in a 16-bit float,
// and lights two disco balls with the best and the poorest that it scored.
data Options {
  root: Root = 2,            // 1 for a reciprocal, 2 (the default) for a square root's, and so on
  float: Float = :invented,  // the float to work in
  radius: Radius?,           // try the constants within N of the estimate (one doubling by default)
  refine: Bool,              // follow each guess with one step of Newton's method
  mine: Hex?,                // also score this constant of your own, such as 0x5a00
}

Options is cli.Cli {
  root as "ROOT", float as "--float NAME", mine as "--mine HEX"
}

fn main() -> u8 {
  // There's one search, and a second only for a trick with the Newton step.
  claim before search(_, _, _) { report.summary never called }
  claim before report.summary(shown_trick, _, _, _) {
    search.search.calls.size == 1 + Int(shown_trick.is_refined)
  }

  // The summary and the balls are both of one search's findings, for the trick that it tried.
  claim before report.summary(shown_trick, shown_range, shown, _) {
    any search(scorer, searched, _) returned found {
      scorer.trick == shown_trick and searched == shown_range and identical(found, shown)
    }
  }

  claim before picture.balls(shown_trick, shown) {
    any report.summary(summarized_trick, _, summarized, _) returned _ {
      summarized_trick == shown_trick and identical(summarized, shown)
    }
  }

  // A refined winner, and no other, is compared with that of the same range without the step.
  claim before report.summary(shown_trick, shown_range, _, rival) {
    if not shown_trick.is_refined {
      rival is none
    } else {
      any search(scorer, searched, _) returned found {
        scorer.trick == Trick { ..shown_trick, is_refined: false }
          and searched == shown_range
          and identical(rival, some(found.winner))
      }
    }
  }

  options = usual_options(Env.args())
    else (cli.read<Options>("prospector") catch e { return cli.report(e) })

  trick = Trick { root: options.root, is_refined: options.refine, float: options.float }
  range = Range.around(trick.estimate(), options.radius else trick.float.octave())
  findings = search(Scorer.new(trick), range, options.mine?.magic)
  unrefined_winner = if trick.is_refined {
    search(Scorer.new(Trick { ..trick, is_refined: false }), range).winner
  } else {
    none
  }

  Console.print(report.summary(trick, range, findings, unrefined_winner))
  Console.print("")
  Stdout.write(picture.balls(trick, findings).bytes())
  0
}

// Reads a valid command line that's spelled in the usual way, and returns none for any other. The
// general parser takes about as long as a search does, so it's kept for help, errors and the rest.
fn usual_options(words: [Setting]) -> Options? {
  var options = Options { radius: none, refine: false, mine: none }, has_root = false, at = 0
  while at < words.size {
    if words[at] == "--refine" {
      options.refine = true
    } else if words[at] == "--radius" {
      at += 1
      value = try words.get(at)
      options.radius = try Radius.of(try value.parse_digits(10))
    } else if words[at] == "--float" {
      at += 1
      options.float = try Float.from_name(try words.get(at))
    } else if words[at] == "--mine" {
      at += 1
      options.mine = try Hex.read(try words.get(at))
    } else if not has_root {
      options.root = try Root.of(try words[at].parse_digits(10))
      has_root = true
    } else {
      return none
    }

    at += 1
  }

  options
}
