// The 16-bit floats. From the top, each has a sign bit, its exponent bits and its mantissa bits.
//
// As in IEEE 754, an exponent field of 0 holds zero and the subnormals, and one that's all ones
// holds infinity and NaN.
part lemmas/float16

// For the invented float, IEEE 754 would choose a bias of 7. With 8 its normals run from 1/128 to
// just under 128, so the reciprocal of each one is normal too, or else is 128 itself.
//
// The last three columns follow from the first two, and are here so that no answer has to work them
// out. The ceiling is the first power of two that's too large to be finite.
pub table Float | mantissa_bits: MantissaBits | bias: Bias | subnormal_step: F64
    | smallest_normal: F64 | ceiling: F64 {
  invented | 11 | 8   | two_to(-18)  | two_to(-7)   | two_to(7)
  half     | 10 | 15  | two_to(-24)  | two_to(-14)  | two_to(16)
  bfloat16 | 7  | 127 | two_to(-133) | two_to(-126) | two_to(128)
}

type MantissaBits = Int where 7 <= it <= 11
type Bias = Int where 8 <= it <= 127

pub const sign_bit: u16 = 0x8000

pub fn Float.exponent_bits(self) -> Int { 15 - @mantissa_bits }

// Adding this to a normal float's bits doubles its value.
pub fn Float.octave(self) -> Int { 1 << @mantissa_bits }

fn Float.infinity_bits(self) -> u16 { u16(sign_bit - @octave()) }

fn Float.nan_bits(self) -> u16 { u16(sign_bit - @octave() / 2) }

// The positive normals have consecutive bit patterns.
pub fn Float.first_normal(self) -> u16 { u16(@octave()) }

pub fn Float.last_normal(self) -> u16 { @infinity_bits() - 1 }

pub fn Float.normal_count(self) -> Int { Int(@last_normal() - @first_normal()) + 1 }

// These are the bits of a positive normal.
pub fn Float.is_normal(self, bits: u16) -> Bool { @first_normal() <= bits <= @last_normal() }

// An F64 has 52 mantissa bits and a bias of 1023.
fn Float.extra_mantissa_bits(self) -> Int { 52 - @mantissa_bits }

fn Float.extra_bias(self) -> u64 { u64(1023 - @bias) << 52 }

fn two_to(exponent: Int) -> F64 { F64.from_bits(u64(1023 + exponent) << 52) }

// None of the floats has a finite number as large as this.
pub const beyond_finite = 3.5e38

pub spec fn is_in_range(number: F64) -> Bool {
  -beyond_finite <= number <= beyond_finite or not number.is_finite()
}

// Returns the number that these bits stand for, which an F64 always holds exactly.
pub fn Float.decode(self, bits: u16) -> F64 {
  claim result.is_finite() == ((bits & ~sign_bit) <= @last_normal())
  claim is_in_range(result)
  claim result.abs() < @ceiling or not result.is_finite()

  unsigned = bits & ~sign_bit
  magnitude = if unsigned < @first_normal() {
    F64(unsigned) * @subnormal_step
  } else if unsigned <= @last_normal() {
    F64.from_bits((u64(unsigned) << @extra_mantissa_bits()) + @extra_bias())
  } else if unsigned == @infinity_bits() {
    F64.infinity()
  } else {
    F64.nan()
  }

  if bits >= sign_bit { -magnitude } else { magnitude }
}

// Returns the exponent field, with the sign bit above it.
pub fn Float.exponent(self, bits: u16) -> Int { Int(bits) >> @mantissa_bits }

pub fn Float.mantissa(self, bits: u16) -> Int { Int(bits) & (@octave() - 1) }

// Returns the mantissa with the leading 1 that all but the subnormals have.
pub fn Float.significand(self, bits: u16) -> Int {
  mantissa = @mantissa(bits)
  if (bits & ~sign_bit) < @first_normal() { mantissa } else { @octave() + mantissa }
}

// Returns the bits of the nearest float. A tie goes to the even mantissa, and a number that rounds
// to the ceiling or more becomes infinity.
pub fn Float.encode(self, number: F64) -> u16 {
  if number.is_nan() { return @nan_bits() }
  sign: u16 = u16(number.bits() >> 48) & sign_bit
  sign | @encode_magnitude(number.abs())
}

// Returns the most that `encode` can change a number whose magnitude is at most this.
pub fn Float.max_rounding(self, magnitude: F64) -> F64 {
  if not (magnitude <= @decode(@last_normal())) { return F64.infinity() }
  octave_start = F64.from_bits(max(magnitude, @smallest_normal).bits() >> 52 << 52)
  octave_start * two_to(-1 - @mantissa_bits)
}

fn Float.encode_magnitude(self, magnitude: F64) -> u16 {
  proved require magnitude >= 0.0
  claim result <= @infinity_bits()
  claim never panics

  if magnitude >= @ceiling { return @infinity_bits() }
  if magnitude < @smallest_normal {
    steps = (magnitude / @subnormal_step).round_half_even()
    prove 0.0 <= steps <= F64(@octave())
    return u16(steps.to_int(0, @octave()) else panic("a subnormal is under an octave of steps"))
  }

  // If rounding overflows the mantissa, the carry raises the exponent, as it should.
  wide = magnitude.bits() - @extra_bias()
  just_under_half: u64 = (1 << (@extra_mantissa_bits() - 1)) - 1
  odd = (wide >> @extra_mantissa_bits()) & 1
  u16((wide + just_under_half + odd) >> @extra_mantissa_bits())
}
