// Checks `Scales.fit`, which the proofs take as given, on every positive normal of each float. It
// tries each root until all the inputs are in one run, and then roots about 1% apart. For half
// and bfloat16, it goes to those from 1,024 on, unless it's given the argument `all`.
import error
import parallel
import /src/float16 { Float }
import /src/scales { Scales }
import /src/trick { Root, accurate_root }

fn main() {
  is_full = Env.args().any(word => word == "all")
  for float in Float.all {
    check_roots(float, if is_full or float is :invented { Int(float.last_normal()) } else { 1023 })
  }
}

fn check_roots(float: Float, last_single_step: Int) {
  var roots: List<Root> = [1, Int.max_value()], last = 1
  while last.checked_add(if last <= last_single_step { 1 } else { last / 100 }) is some(next) {
    roots.push(next)
    last = next
  }

  if parallel.find_where(roots, root => not scales_fit(float, root)) is some(at) {
    fail error.other("{float.name}'s scales for a root of {roots[at]} don't fit")
  }
}

// The hardest pair for an input is the largest scale up to its own, and the least from there on.
fn scales_fit(float: Float, root: Root) -> Bool {
  quick = Scales.new(float, root)
  all = List.filled_by(float.normal_count(), at => quick.at(u16(float.first_normal() + at)))
  var least_from = copy all, largest_so_far = 0.0
  for at in reverse 1..float.normal_count() {
    least_from[at - 1] = min(least_from[at - 1], least_from[at])
  }

  for at, scale in all {
    largest_so_far = max(largest_so_far, scale)
    accurate = accurate_root(float.decode(u16(float.first_normal() + at)), root)
    if not quick.enclose(accurate, largest_so_far, least_from[at]) { return false }
  }

  true
}
