// The bit trick for x^(-1/root), and the accurate root that it's measured against.
import ./float16 { Float }

pub type Root = Int where it >= 1, "must be 1 or more"

// The distance from the accurate answer, as a share of that answer. It may be infinite, but it's
// never NaN, so any two can be compared.
pub type RelativeError = F64 where it >= 0.0

// A mantissa m stands in for log2(1 + m), and is up to 0.0861 too small. Adding half of that makes
// the largest miss as small as it can be.
const log_correction = 0.0430357

pub data Trick { root: Root, is_refined: Bool = false, float: Float = :invented }

// Returns the bits of the trick's answer for the float with these bits.
pub fn Trick.apply(self, magic: u16, input: u16) -> u16 {
  claim never panics
  claim terminates

  guess = @guess(magic, input)
  if @is_refined { @newton_step(guess, input) } else { guess }
}

// It wraps as a 16-bit register would, so a wild constant gives negative numbers and NaNs.
pub fn Trick.guess(self, magic: u16, input: u16) -> u16 { magic -% u16(Int(input) / @root) }

// Takes one step of Newton's method toward y^-root = x. Like a fused multiply-add, it works in more
// precision and rounds to the 16-bit float only at the end.
fn Trick.newton_step(self, guess: u16, input: u16) -> u16 {
  y = @float.decode(guess)
  @float.encode(unrounded_step(y, y.powi(@root), @float.decode(input), @root))
}

// `power` is y^root, which inputs with the same guess can share.
pub fn unrounded_step(y: F64, power: F64, x: F64, root: Root) -> F64 {
  y + y * (1.0 - x * power) / F64(root)
}

// Returns the constant that theory suggests. The bits of x are about
// octave * (log2(x) + bias - log_correction). Put that into log2(y) = -log2(x) / root, and the bits
// of y come out as this constant, less the bits of x over the root.
pub fn Trick.estimate(self) -> u16 {
  bits_of_one = F64(@float.octave()) * (F64(@float.bias) - log_correction)
  estimate = (1.0 + 1.0 / F64(@root)) * bits_of_one
  u16(estimate.round().to_int() else panic("the estimate is finite"))
}

// Works in F64, whose mantissa is at least 41 bits longer than a 16-bit float's.
pub fn accurate_root(x: F64, root: Root) -> F64 { x.pow(-1.0 / F64(root)) }

pub fn relative_error(answer: F64, accurate: F64) -> RelativeError {
  claim if not answer.is_finite() { result == F64.infinity() }

  // The inner `abs` lets the prover see that zero's error is exactly 1, and the outer one spares a
  // test of the result's sign.
  error = ((answer - accurate).abs() / accurate).abs()

  // A NaN is never greater than anything, so it would slip past every test for the worst error.
  if error.is_nan() { F64.infinity() } else { error }
}

// One answer's error, with its accurate root worked out afresh.
pub spec fn true_error(trick: Trick, magic: u16, input: u16) -> F64 {
  answer = trick.float.decode(trick.apply(magic, input))
  relative_error(answer, accurate_root(trick.float.decode(input), trick.root))
}

// Every root of a positive normal is in this range, whichever the float, and so is its reciprocal.
pub fn is_moderate(number: F64) -> Bool { 1e-39 <= number <= 1e39 }

pub proof fn error_grows_outward(near: F64, far: F64, accurate: F64) {
  require is_moderate(accurate)
  claim if far <= near <= accurate or accurate <= near <= far {
    relative_error(near, accurate) <= relative_error(far, accurate)
  }
}

pub proof fn zero_is_wholly_wrong(answer: F64, accurate: F64) {
  require is_moderate(accurate)
  claim if answer == 0.0 { relative_error(answer, accurate) == 1.0 }

  if answer == 0.0 { prove accurate / accurate == 1.0 }
}
