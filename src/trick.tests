import ./float16 { Normal, decode, encode, first_normal, last_normal }
import ./plain

// Finds the y for which x * y^root is 1, by bisection and with no help from `pow`.
fn bisected_root(x: F64, root: Root) -> F64 {
  var low = 1.0 / 256.0, high = 256.0
  for _ in 0..80 {
    middle = (low + high) / 2.0
    if x * middle.powi(root) > 1.0 { high = middle } else { low = middle }
  }

  low
}

test "the accurate root agrees with bisection to 14 digits, on every positive normal" {
  root = each(1, 2, 3, 7, 1000, Int.max_value())
  for input in first_normal..=last_normal {
    x = decode(input)
    expect (accurate_root(x, root) / bisected_root(x, root) - 1.0).abs() < 1e-14
  }
}

test "it agrees with bisection for any root" (seed: u64, input: Normal) {
  (root, x) = (plain.any_trick_and_magic(seed).0.root, decode(input))
  expect (accurate_root(x, root) / bisected_root(x, root) - 1.0).abs() < 1e-14
}

test "the guess is the constant, less the input's bits over the root" {
  expect Trick { root: 1 }.apply(0x8000, encode(4.0)) == encode(0.25)
  expect Trick { root: 2 }.apply(0x6000, encode(16.0)) == encode(0.25)
  expect Trick { root: 3 }.apply(100, 11) == 97
  expect Trick { root: 2 }.apply(0, 2) == 0xffff
}

test "a Newton step follows the textbook's formulas" {
  // y * (2 - x * y), and y * (1.5 - 0.5 * x * y * y)
  expect decode(newton_step(encode(0.25), encode(3.0), 1)) == 0.3125
  expect decode(newton_step(encode(0.75), encode(2.0), 2)) == 0.703125
}

test "refining cuts the estimate's error to under 1%" (position: u16) {
  trick = Trick { root: each(1, 2, 3, 4), is_refined: true }
  input = first_normal + position % u16(float16.normal_count)
  answer = decode(trick.apply(trick.estimate(), input))
  expect relative_error(answer, accurate_root(decode(input), trick.root)) < 0.01
}

// Worked out by hand, as (1 + 1/root) * 2048 * 7.9569643.
expect Trick { root: 1 }.estimate() == 32_592
expect Trick { root: 2 }.estimate() == 24_444
expect Trick { root: Int.max_value() }.estimate() == 16_296

test "the estimate is within 10% of any root of any normal" (root: Root, position: u16) {
  trick = Trick { root }
  input = first_normal + position % u16(float16.normal_count)
  answer = decode(trick.apply(trick.estimate(), input))
  expect relative_error(answer, accurate_root(decode(input), root)) < 0.1
}

test "an error is a share of the accurate answer, on either side of it" {
  expect relative_error(5.0, 4.0) == 0.25
  expect relative_error(3.0, 4.0) == 0.25
  expect relative_error(-4.0, 4.0) == 2.0
}

test "an answer that isn't finite has an infinite error" {
  answer = each(F64.nan(), F64.infinity(), -F64.infinity())
  expect relative_error(answer, 4.0) == F64.infinity()
}

test "the trick answers for any constant and any bits" (trick: Trick, magic: u16, input: u16) {
  _ = trick.apply(magic, input)
}
