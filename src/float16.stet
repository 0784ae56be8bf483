// The invented float. From the top, it has a sign bit, 4 exponent bits and 11 mantissa bits.
//
// It follows IEEE 754 in all but its bias: an exponent field of 0 holds zero and the subnormals,
// and one of 15 holds infinity and NaN.
part lemmas/float16

pub const mantissa_bits = 11

// IEEE 754 would choose 7. With 8 the normals run from 1/128 to just under 128, so the reciprocal
// of each one is normal too, or else is 128 itself.
pub const bias = 8

// Adding this to a normal float's bits doubles its value.
pub const octave = 1 << mantissa_bits

pub const sign_bit: u16 = 0x8000
const infinity_bits: u16 = 0x7800
const nan_bits: u16 = 0x7c00

// The positive normals have consecutive bit patterns.
pub const first_normal: u16 = 0x0800
pub const last_normal: u16 = 0x77ff
pub const normal_count = Int(last_normal - first_normal) + 1

// The bits of a positive normal.
pub type Normal = u16 where first_normal <= it <= last_normal

const smallest_normal = 1.0 / 128.0
const subnormal_step = smallest_normal / F64(octave)

// An F64 has 52 mantissa bits and a bias of 1023.
const extra_mantissa_bits = 52 - mantissa_bits
const extra_bias: u64 = (1023 - bias) << 52

pub spec fn is_in_range(number: F64) -> Bool { -128.0 <= number <= 128.0 or not number.is_finite() }

// Returns the number that these bits stand for, which an F64 always holds exactly.
pub fn decode(bits: u16) -> F64 {
  claim result.is_finite() == ((bits & ~sign_bit) <= last_normal)
  claim is_in_range(result)

  unsigned = bits & ~sign_bit
  magnitude = if unsigned < first_normal {
    F64(unsigned) * subnormal_step
  } else if unsigned <= last_normal {
    F64.from_bits((u64(unsigned) << extra_mantissa_bits) + extra_bias)
  } else if unsigned == infinity_bits {
    F64.infinity()
  } else {
    F64.nan()
  }

  if bits >= sign_bit { -magnitude } else { magnitude }
}

// Returns the mantissa with the leading 1 that all but the subnormals have.
pub fn significand(bits: u16) -> Int {
  mantissa = Int(bits) % octave
  if (bits & ~sign_bit) < first_normal { mantissa } else { octave + mantissa }
}

// Returns the bits of the nearest float. A tie goes to the even mantissa, and a number that rounds
// to 128 or more becomes infinity.
pub fn encode(number: F64) -> u16 {
  if number.is_nan() { return nan_bits }
  sign: u16 = u16(number.bits() >> 48) & sign_bit
  sign | encode_magnitude(number.abs())
}

// Returns the most that `encode` can change a number whose magnitude is at most this.
pub fn max_rounding(magnitude: F64) -> F64 {
  if not (magnitude <= decode(last_normal)) { return F64.infinity() }
  power_of_two = F64.from_bits(max(magnitude, smallest_normal).bits() >> 52 << 52)
  power_of_two / F64(2 * octave)
}

fn encode_magnitude(magnitude: F64) -> u16 {
  proved require magnitude >= 0.0
  claim result <= infinity_bits
  claim never panics

  if magnitude >= 128.0 { return infinity_bits }
  if magnitude < smallest_normal {
    steps = (magnitude / subnormal_step).round_half_even()
    prove 0.0 <= steps <= F64(octave)
    return u16(steps.to_int(0, octave) else panic("a subnormal is under an octave of steps"))
  }

  // If rounding overflows the mantissa, the carry raises the exponent, as it should.
  wide = magnitude.bits() - extra_bias
  just_under_half: u64 = (1 << (extra_mantissa_bits - 1)) - 1
  odd = (wide >> extra_mantissa_bits) & 1
  u16((wide + just_under_half + odd) >> extra_mantissa_bits)
}
