// The layout in a textbook's words, with none of the module's constants.
fn plain_decode(bits: Int) -> F64 {
  sign = if bits >= 32_768 { -1.0 } else { 1.0 }
  exponent = bits / 2048 % 16
  fraction = F64(bits % 2048) / 2048.0
  match exponent {
    0 => sign * fraction.ldexp(-7)
    15 => if fraction == 0.0 { sign * F64.infinity() } else { F64.nan() }
    else => sign * (1.0 + fraction).ldexp(exponent - 8)
  }
}

expect decode(0x4000) == 1.0
expect decode(0xcc00) == -3.0
expect decode(first_normal) == 0.0078125
expect decode(last_normal) == 127.96875
expect normal_count == 28_672

test "every bit pattern decodes as the layout says, and encodes back" {
  for bits in 0..65_536 {
    number = decode(u16(bits))
    if plain_decode(bits).is_nan() {
      expect number.is_nan() and decode(encode(number)).is_nan()
    } else {
      expect number.bits() == plain_decode(bits).bits()
      expect encode(number) == u16(bits)
    }
  }
}

test "a number between two floats goes to the nearer, and a tie to the even one" {
  for below in u16(0)..=last_normal {
    above = below + 1
    middle = (decode(below) + if below == last_normal { 128.0 } else { decode(above) }) / 2.0
    expect encode(middle.nextafter(0.0)) == below
    expect encode(middle.nextafter(F64.infinity())) == above
    expect encode(middle) == if below % 2 == 0 { below } else { above }
  }
}

test "numbers far outside the range become zero or infinity" {
  expect encode(1e-300) == 0x0000 and encode(-1e-300) == 0x8000
  expect encode(1e300) == 0x7800 and encode(-1e300) == 0xf800
}

test "the most that rounding can change a number is half the gap to the next float" {
  for bits in u16(0)..last_normal {
    expect max_rounding(decode(bits)) == (decode(bits + 1) - decode(bits)) / 2.0
  }

  expect max_rounding(127.99) == F64.infinity() and max_rounding(F64.nan()) == F64.infinity()
}

expect significand(encode(-3.0)) == 3072
expect significand(first_normal) == 2048 and significand(first_normal - 1) == 2047
