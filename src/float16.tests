// Each layout in a textbook's words, with none of the module's constants.
table plain_layout(float: Float) -> (Int, Int, Int) {
  :invented => (4, 11, 8)
  :half     => (5, 10, 15)
  :bfloat16 => (8, 7, 127)
}

fn plain_decode(float: Float, bits: Int) -> F64 {
  (exponent_width, mantissa_width, offset) = plain_layout(float)
  sign = if bits >= 32_768 { -1.0 } else { 1.0 }
  exponent = bits / 2.pow(mantissa_width) % 2.pow(exponent_width)
  fraction = F64(bits % 2.pow(mantissa_width)).ldexp(-mantissa_width)
  if exponent == 0 {
    sign * fraction.ldexp(1 - offset)
  } else if exponent == 2.pow(exponent_width) - 1 {
    if fraction == 0.0 { sign * F64.infinity() } else { F64.nan() }
  } else {
    sign * (1.0 + fraction).ldexp(exponent - offset)
  }
}

expect Float.invented.decode(0x4000) == 1.0
expect Float.invented.decode(0xcc00) == -3.0
expect Float.half.decode(0x3c00) == 1.0
expect Float.half.decode(0xc200) == -3.0

expect Float.all.map(float => float.decode(float.first_normal()))
  == [0.0078125, 0.00006103515625, 1.1754943508222875e-38]

expect Float.all.map(float => float.decode(float.last_normal()))
  == [127.96875, 65_504.0, 3.3895313892515355e38]

expect Float.all.map(float => float.normal_count()) == [28_672, 30_720, 32_512]

test "every bit pattern decodes as the layout says, and encodes back" {
  float = each(Float.all)
  for bits in 0..65_536 {
    number = float.decode(u16(bits))
    if plain_decode(float, bits).is_nan() {
      expect number.is_nan() and float.decode(float.encode(number)).is_nan()
    } else {
      expect number.bits() == plain_decode(float, bits).bits()
      expect float.encode(number) == u16(bits)
    }
  }
}

test "a bfloat16 is the top 16 bits of a binary32" {
  for bits in u16(0)..=0xffff {
    (number, wide) = (Float.bfloat16.decode(bits), F64(F32.from_bits(u32(bits) << 16)))
    expect number.bits() == wide.bits() or (number.is_nan() and wide.is_nan())
  }
}

test "a number between two floats goes to the nearer, and a tie to the even one" {
  (float, too_large) =
    each((Float.invented, 128.0), (Float.half, 65_536.0), (Float.bfloat16, 1.0.ldexp(128)))

  for below in u16(0)..=float.last_normal() {
    above = below + 1
    next = if below == float.last_normal() { too_large } else { float.decode(above) }
    middle = (float.decode(below) + next) / 2.0
    for (sign, sign_bits) in [(1.0, u16(0)), (-1.0, u16(0x8000))] {
      expect float.encode(sign * middle.nextafter(0.0)) == sign_bits + below
      expect float.encode(sign * middle.nextafter(F64.infinity())) == sign_bits + above
      expect float.encode(sign * middle) == sign_bits + if below % 2 == 0 { below } else { above }
    }
  }
}

test "numbers far outside the range become zero or infinity" {
  (float, infinity) = each((Float.invented, 0x7800), (Float.half, 0x7c00), (Float.bfloat16, 0x7f80))
  expect float.encode(1e-300) == 0x0000 and float.encode(-1e-300) == 0x8000
  expect float.encode(1e300) == infinity and float.encode(-1e300) == 0x8000 + infinity
}

test "the most that rounding can change a number is half the gap to the next float" {
  (float, too_large) =
    each((Float.invented, 127.99), (Float.half, 65_505.0), (Float.bfloat16, 3.39e38))

  for bits in u16(0)..float.last_normal() {
    number = float.decode(bits)
    expect float.max_rounding(number) == (float.decode(bits + 1) - number) / 2.0
  }

  expect float.max_rounding(too_large) == F64.infinity()
  expect float.max_rounding(F64.nan()) == F64.infinity()
}

test "a significand has a leading 1, unless it's subnormal" {
  (float, one) = each((Float.invented, 2048), (Float.half, 1024), (Float.bfloat16, 128))
  expect float.significand(float.encode(-3.0)) == one * 3 / 2
  expect float.significand(float.first_normal()) == one
  expect float.significand(float.first_normal() - 1) == one - 1
}
