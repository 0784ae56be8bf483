part of float16

pub proof fn decoding_keeps_order(low: u16, high: u16) {
  require low <= high <= infinity_bits
  claim 0.0 <= decode(low) <= decode(high)

  if high < first_normal {
    prove 0.0 <= decode(low) <= decode(high)
  } else if low >= first_normal {
    prove 0.0 <= decode(low) <= decode(high) by bits
  } else {
    prove 0.0 <= decode(low) <= smallest_normal
    prove decode(high) >= smallest_normal by bits
  }
}

pub proof fn rounding_keeps_order(low: F64, high: F64) {
  require low <= high
  claim decode(encode(low)) <= decode(encode(high))

  rounding_keeps_sign(low)
  rounding_keeps_sign(high)
  if low.abs() <= high.abs() {
    rounding_keeps_magnitudes_in_order(low.abs(), high.abs())
  } else {
    rounding_keeps_magnitudes_in_order(high.abs(), low.abs())
  }
}

proof fn rounding_keeps_sign(number: F64) {
  require not number.is_nan()

  spec magnitude = decode(encode_magnitude(number.abs()))
  claim if number >= 0.0 { decode(encode(number)) == magnitude }
  claim if number <= 0.0 { decode(encode(number)) == -magnitude }
}

proof fn rounding_keeps_magnitudes_in_order(low: F64, high: F64) {
  require 0.0 <= low <= high
  claim 0.0 <= decode(encode_magnitude(low)) <= decode(encode_magnitude(high))

  if high < smallest_normal {
    prove 0.0 <= low / subnormal_step <= high / subnormal_step <= F64(octave)
    prove 0.0
      <= (low / subnormal_step).round_half_even()
      <= (high / subnormal_step).round_half_even()
      <= F64(octave)
    prove encode_magnitude(low) <= encode_magnitude(high)
  } else if low >= smallest_normal {
    prove encode_magnitude(low) <= encode_magnitude(high)
  } else {
    prove encode_magnitude(low) <= first_normal <= encode_magnitude(high)
  }

  decoding_keeps_order(encode_magnitude(low), encode_magnitude(high))
}
