part of float16

pub proof fn decoding_keeps_order(float: Float, low: u16, high: u16) {
  require low <= high <= float.infinity_bits()
  claim 0.0 <= float.decode(low) <= float.decode(high)

  if high < float.first_normal() {
    prove 0.0 <= float.decode(low) <= float.decode(high)
  } else if low >= float.first_normal() {
    prove 0.0 <= float.decode(low) <= float.decode(high) by bits
  } else {
    prove 0.0 <= float.decode(low) <= float.smallest_normal
    prove float.decode(high) >= float.smallest_normal by bits
  }
}

pub proof fn rounding_keeps_order(float: Float, low: F64, high: F64) {
  require low <= high
  claim float.decode(float.encode(low)) <= float.decode(float.encode(high))

  rounding_keeps_sign(float, low)
  rounding_keeps_sign(float, high)
  if low.abs() <= high.abs() {
    rounding_keeps_magnitudes_in_order(float, low.abs(), high.abs())
  } else {
    rounding_keeps_magnitudes_in_order(float, high.abs(), low.abs())
  }
}

proof fn rounding_keeps_sign(float: Float, number: F64) {
  require not number.is_nan()

  spec magnitude = float.decode(float.encode_magnitude(number.abs()))
  claim if number >= 0.0 { float.decode(float.encode(number)) == magnitude }
  claim if number <= 0.0 { float.decode(float.encode(number)) == -magnitude }

  spec unsigned = float.encode_magnitude(number.abs())
  prove if number == 0.0 { unsigned == 0 }
  sign_bit_negates(float, unsigned)
}

proof fn sign_bit_negates(float: Float, unsigned: u16) {
  require unsigned <= float.infinity_bits()
  claim float.decode(sign_bit | unsigned) == -float.decode(unsigned)
  claim if unsigned == 0 { float.decode(unsigned) == 0.0 }
}

proof fn rounding_keeps_magnitudes_in_order(float: Float, low: F64, high: F64) {
  require 0.0 <= low <= high
  claim 0.0
    <= float.decode(float.encode_magnitude(low))
    <= float.decode(float.encode_magnitude(high))

  if high < float.smallest_normal {
    prove 0.0 <= low / float.subnormal_step <= high / float.subnormal_step <= F64(float.octave())
    prove 0.0
      <= (low / float.subnormal_step).round_half_even()
      <= (high / float.subnormal_step).round_half_even()
      <= F64(float.octave())
    prove float.encode_magnitude(low) <= float.encode_magnitude(high)
  } else if low >= float.smallest_normal {
    prove float.encode_magnitude(low) <= float.encode_magnitude(high)
  } else {
    prove float.encode_magnitude(low) <= float.first_normal() <= float.encode_magnitude(high)
  }

  decoding_keeps_order(float, float.encode_magnitude(low), float.encode_magnitude(high))
}
