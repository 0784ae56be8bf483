// The constants that haven't been dropped yet.
//
// Once the best error is under 100%, an input that drops a constant for too small a guess drops
// every constant with a smaller guess too, and likewise for too large a one.
import ./float16 { Normal, decode, first_normal, last_normal, sign_bit }
import ./trick { RelativeError, Trick, accurate_root, relative_error }

// An input that's likely to drop the next constant, with its accurate root.
pub data Suspect { input: Normal, accurate: F64 }

pub fn Suspect.new(trick: Trick, input: Normal) -> Suspect {
  Suspect { input, accurate: accurate_root(decode(input), trick.root) }
}

// If a guess is too small, any with its sign and a smaller magnitude has at least its error, or
// else one of 100% or more. If it's too large, any with a larger magnitude has.
pub type Side = too_small | too_large | unclear

pub data Miss { error: RelativeError, side: Side }

pub fn Suspect.miss(self, trick: Trick, magic: u16) -> Miss {
  guess = decode(trick.guess(magic, @input))
  answer = decode(trick.apply(magic, @input))

  // The step turns a large guess into a small answer, whichever its sign. A positive guess's answer
  // can only be above the root by rounding, which says nothing about other guesses.
  is_too_large = if guess < 0.0 {
    answer > @accurate
  } else {
    guess > @accurate and (answer < @accurate or not trick.is_refined)
  }

  side: Side = if guess < @accurate and answer < @accurate {
    :too_small
  } else if is_too_large {
    :too_large
  } else {
    :unclear
  }

  Miss { error: relative_error(answer, @accurate), side }
}

// Both ends are included, and it's empty once they cross.
data Window { low: Int, high: Int }

// The constants that might have an error under 100%. Guesses can't change sign from one input to
// the next without passing through NaN, so there's a window of constants for each sign.
pub type Survivors { positive: Window, negative: Window }
  claim @positive.high <= 0xffff and @negative.high <= 0xffff

pub fn Survivors.new(trick: Trick) -> Survivors {
  low = Int(last_normal) / trick.root
  high = Int(last_normal) + Int(first_normal) / trick.root

  // Only an even root's step can turn a negative guess into a positive answer.
  can_flip = trick.is_refined and trick.root % 2 == 0
  negative = Window { low: low + sign_bit, high: if can_flip { high + sign_bit } else { 0 } }
  Survivors { positive: Window { low, high }, negative }
}

// Returns the lowest survivor that isn't below the constant.
pub fn Survivors.first_from(self, magic: Int) -> Int? {
  for window in [@positive, @negative] {
    first = max(magic, window.low)
    if first <= window.high { return first }
  }

  none
}

// Drops a survivor, and all those on that side of it.
pub fn Survivors.drop(edit self, magic: u16, side: Side) {
  edit window = if magic <= @positive.high { @positive } else { @negative }
  match side {
    :too_small => window.low = Int(magic) + 1
    :too_large => window.high = Int(magic) - 1
    :unclear => {}
  }
}
