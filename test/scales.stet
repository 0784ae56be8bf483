// Checks `Scales.fit`, which the proofs take as given, on every positive normal. It tries each root
// until all the inputs are in one run, and then roots about 1% apart, as far as bounds are used.
import error
import parallel
import /src/float16 { decode, first_normal, last_normal }
import /src/scales { Scales }
import /src/scorer { largest_bounded_root }
import /src/trick { Root, accurate_root }

fn main() {
  var roots: List<Root> = [largest_bounded_root], next = 1
  while next < largest_bounded_root {
    roots.push(next)
    next += if next <= last_normal { 1 } else { next / 100 }
  }

  if parallel.find_where(roots, root => not scales_fit(root)) is some(at) {
    fail error.other("the scales for a root of {roots[at]} don't fit")
  }
}

fn scales_fit(root: Root) -> Bool {
  quick = Scales.new(root)

  // Of the inputs so far, these are the hardest to pair with the next.
  var largest_scale = 0.0, smallest_root = F64.infinity()
  for input in first_normal..=last_normal {
    (scale, accurate) = (quick.at(input), accurate_root(decode(input), root))
    (largest_scale, smallest_root) = (max(largest_scale, scale), min(smallest_root, accurate))
    fits = 0.007 <= scale <= 129.0
      and 0.007 <= accurate <= 129.0
      and largest_scale * accurate - 1.0 < quick.tolerance
      and 1.0 - scale * smallest_root < quick.tolerance

    if not fits { return false }
  }

  true
}
