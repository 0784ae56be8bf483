// A quick x^(1/root), for bounds. It takes two small tables and a cubic, and no call of `pow`.
import ./float16 { Normal, bias, decode, first_normal, octave }
import ./trick { Root, accurate_root, is_moderate }

const octave_count = 14

// An octave is cut into slices, so that any significand is within 1/64 of its slice's center.
const slice_count = 32
const slice_size = octave / slice_count
const half_slice = F64(slice_size - 1) / 2.0

data Center { log2: F64, reciprocal: F64 }

const centers = List.filled_by(slice_count, slice => {
  significand = F64(octave + slice * slice_size) + half_slice
  Center { log2: (significand / F64(octave)).log2(), reciprocal: 1.0 / significand }
})

pub type Scales {
  of_octaves: [F64; octave_count],
  of_centers: [F64; slice_count],
  binomials: [F64; 3],  // the coefficients of d, d^2 and d^3 in (1 + d)^(1/root)

  // No scale is off by this share of itself.
  pub readonly tolerance: F64,
}
  claim 2e-15 <= @tolerance <= 1e-7

// To within the tolerance, the accurate root's reciprocal is between the two scales.
pub fn Scales.enclose(self, accurate: F64, low: F64, high: F64) -> Bool {
  is_moderate(accurate)
    and is_moderate(low)
    and is_moderate(high)
    and low * accurate - 1.0 < @tolerance
    and 1.0 - high * accurate < @tolerance
}

// A premise of the proofs, which can't follow `pow` or `exp2`. test/scales.stet checks it.
pub spec fn Scales.fit(self, root: Root) -> Bool {
  opaque
  every low: Normal {
    every input: Normal {
      every high: Normal {
        if low <= input <= high {
          @enclose(accurate_root(decode(input), root), @at(low), @at(high))
        }
      }
    }
  }
}

pub fn Scales.new(root: Root) -> Scales {
  exponent = 1.0 / F64(root)
  var of_octaves = [0.0; octave_count], of_centers = [0.0; slice_count]
  for at in 0..octave_count { of_octaves[at] = (F64(at + 1 - bias) * exponent).exp2() }
  for at in 0..slice_count { of_centers[at] = (centers[at].log2 * exponent).exp2() }
  second = exponent * (exponent - 1.0) / 2.0
  binomials = [exponent, second, second * (exponent - 2.0) / 3.0]

  // The series' next term is under (1/64)^4 / (4 * root), and the rest is for rounding.
  Scales { of_octaves, of_centers, binomials, tolerance: 2e-8 * exponent + 2e-15 }
}

pub inline fn Scales.at(self, input: Normal) -> F64 {
  slice = Int(input) % octave / slice_size
  d = (F64(Int(input) % slice_size) - half_slice) * centers[slice].reciprocal
  series = (1.0 + d * @binomials[0]) + d * d * (@binomials[1] + d * @binomials[2])
  @of_octaves[Int(input - first_normal) / octave] * @of_centers[slice] * series
}
