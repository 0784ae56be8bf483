// Finds a constant's worst error, by trying it on every positive normal.
import ./float16 { decode, first_normal, last_normal, normal_count }
import ./trick { RelativeError, Trick, accurate_root, relative_error }

// The bits of a positive normal.
pub type Normal = u16 where first_normal <= it <= last_normal

pub data Score { magic: u16, error: RelativeError, worst_input: Normal }

pub type Outcome = scored(Score) | dropped_at(Normal)

// One answer's error, with its accurate root worked out afresh.
pub spec fn true_error(trick: Trick, magic: u16, input: u16) -> F64 {
  relative_error(decode(trick.apply(magic, input)), accurate_root(decode(input), trick.root))
}

// The worst input has the score's error, and no positive normal has more.
pub spec fn is_true_score(trick: Trick, score: Score) -> Bool {
  true_error(trick, score.magic, score.worst_input) == score.error
    and every input: Normal { true_error(trick, score.magic, input) <= score.error }
}

// The accurate roots are slow, and the same for every constant, so they're worked out once.
pub type Scorer { pub readonly trick: Trick, accurate_roots: List<F64> }
  where accurate_roots.size == normal_count
  claim every input: Normal {
    identical(@accurate_roots[input - first_normal], accurate_root(decode(input), @trick.root))
  }

pub fn Scorer.new(trick: Trick) -> Scorer {
  claim result.trick == trick

  accurate_roots =
    List.filled_by(normal_count, i => accurate_root(decode(u16(first_normal + i)), trick.root))

  Scorer { trick, accurate_roots }
}

pub fn Scorer.error_at(self, magic: u16, input: Normal) -> RelativeError {
  claim result == true_error(@trick, magic, input)

  relative_error(decode(@trick.apply(magic, input)), @accurate_roots[input - first_normal])
}

// Gives up at the first input whose error exceeds the limit. Merely equaling it isn't enough, since
// the constant might then win a tie.
pub fn Scorer.score(self, magic: u16, limit: RelativeError) -> Outcome {
  claim match result {
    :scored(score) => score.magic == magic and is_true_score(@trick, score) and score.error <= limit
    :dropped_at(input) => true_error(@trick, magic, input) > limit
  }

  var worst = Score { magic, error: @error_at(magic, first_normal), worst_input: first_normal }
  for input in first_normal..last_normal + 1 {
    invariant every done: Normal {
      if done < input { true_error(@trick, magic, done) <= worst.error }
    }

    error = @error_at(magic, input)
    if error > limit { return :dropped_at(input) }
    if error > worst.error { worst = Score { magic, error, worst_input: input } }
  }

  :scored(worst)
}
