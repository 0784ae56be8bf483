// Finds a constant's worst error, by trying it on every positive normal.
import ./float16 { decode, first_normal, last_normal, normal_count }
import ./trick { RelativeError, Trick, accurate_root, relative_error }

// The bits of a positive normal.
pub type Normal = u16 where first_normal <= it <= last_normal

pub data Score { magic: u16, error: RelativeError, worst_input: Normal }

pub type Outcome = scored(Score) | dropped_at(Normal)

// The accurate roots are slow, and the same for every constant, so they're worked out once.
pub type Scorer { pub readonly trick: Trick, accurate_roots: List<F64> }
  where accurate_roots.size == normal_count

pub fn Scorer.new(trick: Trick) -> Scorer {
  accurate_roots =
    List.filled_by(normal_count, i => accurate_root(decode(u16(first_normal + i)), trick.root))

  Scorer { trick, accurate_roots }
}

pub fn Scorer.error_at(self, magic: u16, input: Normal) -> RelativeError {
  relative_error(decode(@trick.apply(magic, input)), @accurate_roots[input - first_normal])
}

// Gives up at the first input whose error exceeds the limit. Merely equaling it isn't enough, since
// the constant might then win a tie.
pub fn Scorer.score(self, magic: u16, limit: RelativeError) -> Outcome {
  var worst = Score { magic, error: @error_at(magic, first_normal), worst_input: first_normal }
  for input in first_normal..last_normal + 1 {
    error = @error_at(magic, input)
    if error > limit { return :dropped_at(input) }
    if error > worst.error { worst = Score { magic, error, worst_input: input } }
  }

  :scored(worst)
}
