import cli
import system { Stdout }
import ./options { Options }
import ./picture
import ./report
import ./scorer { Scorer }
import ./search { Range, search }
import ./trick { Trick }

fn main() -> u8 {
  options = Options.read() catch e { return cli.report(e) }
  trick = Trick { root: options.root, is_refined: options.refine, float: options.float }
  range = Range.around(trick.estimate(), options.radius else trick.float.octave())
  findings = search(Scorer.new(trick), range, options.mine?.magic)
  unrefined_winner = if trick.is_refined {
    search(Scorer.new(Trick { ..trick, is_refined: false }), range).winner
  } else {
    none
  }

  Console.print(report.summary(trick, range, findings, unrefined_winner))
  Console.print("")
  Stdout.write(picture.balls(trick, findings).bytes())
  0
}

// The claims below tie what main prints to what it searched.

// There's one search, and a second only for a trick with the Newton step.
claim before search(_, _, _) { report.summary never called }

claim before report.summary(shown_trick, _, _, _) {
  search.search.calls.size == 1 + Int(shown_trick.is_refined)
}

// The summary and the balls are both of one search's findings, for the trick that it tried.
claim before report.summary(shown_trick, shown_range, shown, _) {
  any search(scorer, searched, _) returned found {
    scorer.trick == shown_trick and searched == shown_range and identical(found, shown)
  }
}

claim before picture.balls(shown_trick, shown) {
  any report.summary(summarized_trick, _, summarized, _) returned _ {
    summarized_trick == shown_trick and identical(summarized, shown)
  }
}

// A refined winner, and no other, is compared with that of the same range without the step.
claim before report.summary(shown_trick, shown_range, _, rival) {
  if not shown_trick.is_refined {
    rival is none
  } else {
    any search(scorer, searched, _) returned found {
      scorer.trick == Trick { ..shown_trick, is_refined: false }
        and searched == shown_range
        and identical(rival, some(found.winner))
    }
  }
}
