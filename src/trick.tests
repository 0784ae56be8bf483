import ./plain

// Finds the y for which x * y^root is 1, by bisection and with no help from `pow`.
fn bisected_root(x: F64, root: Root) -> F64 {
  var low = 1e-40, high = 1e40
  for _ in 0..64 {
    middle = (low * high).sqrt()
    if x * middle.powi(root) > 1.0 { high = middle } else { low = middle }
  }

  low
}

test "the accurate root agrees with bisection to 14 digits, on every positive normal" {
  (float, root) = (each(Float.all), each(1, 2, 3, 7, 1000, Int.max_value()))
  for input in float.first_normal()..=float.last_normal() {
    x = float.decode(input)
    expect (accurate_root(x, root) / bisected_root(x, root) - 1.0).abs() < 1e-14
  }
}

test "it agrees with bisection for any root" (seed: u64, position: u16) {
  float = each(Float.all)
  (root, x) =
    (plain.any_trick_and_magic(seed, float).0.root, float.decode(plain.normal_at(float, position)))
  expect (accurate_root(x, root) / bisected_root(x, root) - 1.0).abs() < 1e-14
}

test "the guess is the constant, less the input's bits over the root" {
  float = Float.invented
  expect Trick { root: 1 }.apply(0x8000, float.encode(4.0)) == float.encode(0.25)
  expect Trick { root: 2 }.apply(0x6000, float.encode(16.0)) == float.encode(0.25)
  expect Trick { root: 3 }.apply(100, 11) == 97
  expect Trick { root: 2 }.apply(0, 2) == 0xffff
}

fn stepped(float: Float, y: F64, x: F64, root: Root) -> F64 {
  float.decode(Trick { root, float }.newton_step(float.encode(y), float.encode(x)))
}

test "a Newton step follows the textbook's formulas" {
  float = each(Float.all)

  // y * (2 - x * y), and y * (1.5 - 0.5 * x * y * y)
  expect stepped(float, 0.25, 3.0, 1) == 0.3125
  expect stepped(float, 0.75, 2.0, 2) == 0.703125
}

test "a Newton step is rounded once, to its own float, and a tie goes to even" {
  float = each(Float.all)
  gap = 1.0 / F64(float.octave())  // between the floats from 1 to 2

  // From a guess of 1, a reciprocal's step gives 2 - x.
  expect stepped(float, 1.0, 1.0 - 0.5 * gap, 1) == 1.0
  expect stepped(float, 1.0, 1.0 - 1.0 * gap, 1) == 1.0 + gap
  expect stepped(float, 1.0, 1.0 - 1.5 * gap, 1) == 1.0 + 2.0 * gap
}

test "a Newton step may round to a subnormal, or overflow to infinity" {
  expect stepped(:half, 1.0 / 65_536.0, 49_152.0, 1) == 1.25 / 65_536.0
  expect stepped(:half, 49_152.0, 1.0 / 131_072.0, 1) == F64.infinity()
  expect stepped(:half, 256.0, 4.0, 1) == -F64.infinity()
  expect stepped(:bfloat16, 256.0, 4.0, 1) == -262_144.0
}

test "refining cuts the estimate's error to under 1%" (position: u16) {
  trick = Trick { root: each(1, 2, 3, 4), is_refined: true }
  input = plain.normal_at(trick.float, position)
  answer = trick.float.decode(trick.apply(trick.estimate(), input))
  expect relative_error(answer, accurate_root(trick.float.decode(input), trick.root)) < 0.01
}

// Worked out by hand, as (1 + 1/root) * 2048 * 7.9569643.
expect Trick { root: 1 }.estimate() == 32_592
expect Trick { root: 2 }.estimate() == 24_444
expect Trick { root: Int.max_value() }.estimate() == 16_296

// And as 1.5 * 1024 * 14.9569643, and 1.5 * 128 * 126.9569643.
expect Trick { root: 2, float: :half }.estimate() == 22_974
expect Trick { root: 2, float: :bfloat16 }.estimate() == 24_376

test "the estimate is within 10% of any root of any normal" (root: Root, position: u16) {
  trick = Trick { root }
  input = plain.normal_at(trick.float, position)
  answer = trick.float.decode(trick.apply(trick.estimate(), input))
  expect relative_error(answer, accurate_root(trick.float.decode(input), root)) < 0.1
}

test "in half and bfloat16, a reciprocal's estimate wraps to NaN on a large normal" {
  trick = Trick { root: 1, float: each(Float.half, Float.bfloat16) }
  input = trick.estimate() + 1
  expect trick.float.is_normal(input)
  expect trick.float.decode(trick.apply(trick.estimate(), input)).is_nan()
}

test "an error is a share of the accurate answer, on either side of it" {
  expect relative_error(5.0, 4.0) == 0.25
  expect relative_error(3.0, 4.0) == 0.25
  expect relative_error(-4.0, 4.0) == 2.0
}

test "an answer that isn't finite has an infinite error" {
  answer = each(F64.nan(), F64.infinity(), -F64.infinity())
  expect relative_error(answer, 4.0) == F64.infinity()
}

test "the trick answers for any constant and any bits" (trick: Trick, magic: u16, input: u16) {
  _ = trick.apply(magic, input)
}
