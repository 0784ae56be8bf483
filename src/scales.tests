import ./float16 { decode, last_normal }
import ./trick { accurate_root }

fn expect_within_tolerance(root: Root) {
  scales = Scales.new(root)
  for input in first_normal..=last_normal {
    expect (scales.at(input) * accurate_root(decode(input), root) - 1.0).abs() < scales.tolerance
  }
}

test "every scale is within the tolerance of the accurate root's reciprocal" {
  expect_within_tolerance(each(1, 2, 3, 4, 10, 100, 100_000, 1 << 30, 1 << 50, Int.max_value()))
}

test "that holds for any root" (root: Root) { expect_within_tolerance(root) }
