import ./trick { accurate_root }

fn expect_within_tolerance(float: Float, root: Root) {
  scales = Scales.new(float, root)
  for input in float.first_normal()..=float.last_normal() {
    expect (scales.at(input) * accurate_root(float.decode(input), root) - 1.0).abs()
      < scales.tolerance
  }
}

test "every scale is within the tolerance of the accurate root's reciprocal" {
  expect_within_tolerance(
    each(Float.all),
    each(1, 2, 3, 4, 10, 100, 100_000, 1 << 30, 1 << 50, Int.max_value()),
  )
}

test "that holds for any root" (root: Root) {
  set_time_limit(120s)
  expect_within_tolerance(each(Float.all), root)
}
