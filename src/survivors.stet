// The constants that haven't been dropped yet.
//
// Once the best error is under 100%, an input that drops a constant for too small a guess drops
// every constant with a smaller guess too, and likewise for too large a one.
part lemmas/survivors

import ./float16 { sign_bit }
import ./trick {
  RelativeError, Root, Trick, accurate_root, error_grows_outward, is_moderate, relative_error,
  true_error, unrounded_step, zero_is_wholly_wrong,
}

// An input that's likely to drop the next constant, with its accurate root.
pub data Suspect { input: u16, accurate: F64 }

pub fn Suspect.new(trick: Trick, input: u16) -> Suspect {
  Suspect { input, accurate: accurate_root(trick.float.decode(input), trick.root) }
}

// If a guess is too small, any with its sign and a smaller magnitude has at least its error, or
// else one of 100% or more. If it's too large, any with a larger magnitude has.
pub type Side = too_small | too_large | unclear

// The bits have the same sign as `from`, and are equal to it or on this side of it.
pub spec fn Side.has(self, bits: u16, from: u16) -> Bool {
  (bits >= sign_bit) == (from >= sign_bit) and match self {
    :too_small => bits <= from
    :too_large => bits >= from
    :unclear => false
  }
}

pub data Miss { error: RelativeError, side: Side }

pub fn Suspect.miss(self, trick: Trick, magic: u16) -> Miss {
  guess = trick.float.decode(trick.guess(magic, @input))
  answer = trick.float.decode(trick.apply(magic, @input))

  // The step turns a large guess into a small answer, whichever its sign. A positive guess's answer
  // can only be above the root by rounding, which says nothing about other guesses.
  is_too_large = if guess < 0.0 {
    answer > @accurate
  } else {
    guess > @accurate and (answer < @accurate or not trick.is_refined)
  }

  side: Side = if guess < @accurate and answer < @accurate {
    :too_small
  } else if is_too_large {
    :too_large
  } else {
    :unclear
  }

  Miss { error: relative_error(answer, @accurate), side }
}

pub spec fn side_of(trick: Trick, magic: u16, input: u16) -> Side {
  Suspect.new(trick, input).miss(trick, magic).side
}

// Only an even root's step can turn a negative guess into a positive answer.
pub fn can_flip(trick: Trick) -> Bool { trick.is_refined and trick.root % 2 == 0 }

// README.md's premise 3, since the prover can't follow `powi`: what `Side` and `can_flip` say is
// still true after the Newton step. test/audit.stet checks it.
spec fn step_keeps_sides(trick: Trick) -> Bool {
  opaque
  every magic: u16 {
    every input: u16 {
      (guess, error) = (trick.guess(magic, input), true_error(trick, magic, input))
      not trick.float.is_normal(input)
        or ((guess < sign_bit or can_flip(trick) or error >= 1.0) and every other: u16 {
          if side_of(trick, magic, input).has(trick.guess(other, input), guess) {
            true_error(trick, other, input) >= error or true_error(trick, other, input) >= 1.0
          }
        })
    }
  }
}

// The accurate roots are in the range that README.md's premise 1 gives, and premise 3 holds if the
// trick takes the Newton step.
pub spec fn dropping_is_sound(trick: Trick) -> Bool {
  opaque
  (every input: u16 {
    if trick.float.is_normal(input) {
      is_moderate(accurate_root(trick.float.decode(input), trick.root))
    }
  }) and (not trick.is_refined or step_keeps_sides(trick))
}

// Some input's error is above the best, or else is 100% or more.
pub spec fn is_ruled_out(trick: Trick, magic: u16, best: F64) -> Bool {
  any input: u16 {
    trick.float.is_normal(input)
      and (true_error(trick, magic, input) > best or true_error(trick, magic, input) >= 1.0)
  }
}

// No input's guess is infinite or NaN, so they all have the constant's own sign.
pub spec fn has_finite_guesses(trick: Trick, magic: u16) -> Bool {
  trick.float.last_normal() / trick.root
    <= (magic & ~sign_bit)
    <= trick.float.last_normal() + trick.float.first_normal() / trick.root
}

// Both ends are included, and it's empty once they cross.
data Window { low: Int, high: Int }

// The constants that might have an error under 100%. Guesses can't change sign from one input to
// the next without passing through NaN, so there's a window of constants for each sign.
pub type Survivors { positive: Window, negative: Window }
  claim @positive.high < sign_bit <= @negative.low and @negative.high <= 0xffff

pub spec fn Survivors.has(self, magic: Int) -> Bool {
  @positive.low <= magic <= @positive.high or @negative.low <= magic <= @negative.high
}

// No constant has been dropped without cause.
pub spec fn Survivors.is_fair(self, trick: Trick, best: F64) -> Bool {
  every magic: u16 {
    if @has(magic) {
      has_finite_guesses(trick, magic)
    } else {
      not dropping_is_sound(trick) or is_ruled_out(trick, magic, best)
    }
  }
}

pub fn Survivors.new(trick: Trick) -> Survivors {
  claim result.is_fair(trick, F64.infinity()) by {
    prove every magic: u16 {
      if dropping_is_sound(trick) and not result.has(magic) {
        is_ruled_out(trick, magic, F64.infinity())
      }
    } by {
      outsider_is_ruled_out(trick, magic)
    }
  }

  low = Int(trick.float.last_normal()) / trick.root
  high = Int(trick.float.last_normal()) + Int(trick.float.first_normal()) / trick.root
  negative = Window { low: low + sign_bit, high: if can_flip(trick) { high + sign_bit } else { 0 } }
  Survivors { positive: Window { low, high }, negative }
}

// Returns the lowest survivor that isn't below the constant.
pub fn Survivors.first_from(self, magic: Int) -> Int? {
  claim if result is some(survivor) { survivor >= magic and @has(survivor) }
  claim every other: u16 {
    if other >= magic and @has(other) { result is some(survivor) and survivor <= other }
  }

  for window in [@positive, @negative] {
    first = max(magic, window.low)
    if first <= window.high { return first }
  }

  none
}

// Drops a survivor, and all those on that side of it.
pub fn Survivors.drop(edit self, magic: u16, side: Side) {
  proved require @has(magic)
  claim every other: u16 {
    @has(other) == ((old self).has(other) and not side.has(other, magic))
  }

  edit window = if magic <= @positive.high { @positive } else { @negative }
  match side {
    :too_small => window.low = Int(magic) + 1
    :too_large => window.high = Int(magic) - 1
    :unclear => {}
  }
}
