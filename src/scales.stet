// A quick x^(1/root), for bounds. It takes two small tables and a cubic, and no call of `pow`.
import ./float16 { Float }
import ./trick { Root, accurate_root, is_moderate }

// bfloat16's normals span the most.
const max_octave_count = 254

// An octave is cut into slices, so that any significand is within 1/64 of its slice's center.
const slice_count = 32

data Center { mantissa: F64, log2: F64, reciprocal: F64 }

// Each float's in turn.
const centers = List.filled_by(Float.all.size * slice_count, at => {
  (octave, slice) = (Float.all[at / slice_count].octave(), at % slice_count)
  slice_size = octave / slice_count
  mantissa = F64(slice * slice_size) + F64(slice_size - 1) / 2.0
  significand = F64(octave) + mantissa
  Center { mantissa, log2: (significand / F64(octave)).log2(), reciprocal: 1.0 / significand }
})

fn center(float: Float, slice: Int) -> Center { centers[Int(float) * slice_count + slice] }

pub type Scales {
  pub readonly float: Float,
  of_octaves: [F64; max_octave_count],
  of_centers: [F64; slice_count],
  binomials: [F64; 3],  // the coefficients of d, d^2 and d^3 in (1 + d)^(1/root)

  // No scale is off by this share of itself.
  pub readonly tolerance: F64,
}
  claim 2e-15 <= @tolerance <= 1e-7

// To within the tolerance, the accurate root's reciprocal is between the two scales.
pub fn Scales.enclose(self, accurate: F64, low: F64, high: F64) -> Bool {
  is_moderate(accurate)
    and is_moderate(low)
    and is_moderate(high)
    and low * accurate - 1.0 < @tolerance
    and 1.0 - high * accurate < @tolerance
}

// README.md's premise 1, since the prover can't follow `pow` or `exp2`. test/scales.stet checks it.
pub spec fn Scales.fit(self, root: Root) -> Bool {
  opaque
  every low: u16 {
    every input: u16 {
      every high: u16 {
        if @float.first_normal() <= low <= input <= high <= @float.last_normal() {
          @enclose(accurate_root(@float.decode(input), root), @at(low), @at(high))
        }
      }
    }
  }
}

pub fn Scales.new(float: Float, root: Root) -> Scales {
  exponent = 1.0 / F64(root)
  var of_octaves = [0.0; max_octave_count], of_centers = [0.0; slice_count]
  for at in 0..float.normal_count() / float.octave() {
    of_octaves[at] = (F64(at + 1 - float.bias) * exponent).exp2()
  }

  for at in 0..slice_count { of_centers[at] = (center(float, at).log2 * exponent).exp2() }
  second = exponent * (exponent - 1.0) / 2.0
  binomials = [exponent, second, second * (exponent - 2.0) / 3.0]

  // The series' next term is under (1/64)^4 / (4 * root), and the rest is for rounding.
  Scales { float, of_octaves, of_centers, binomials, tolerance: 2e-8 * exponent + 2e-15 }
}

pub inline fn Scales.at(self, input: u16) -> F64 {
  require @float.is_normal(input)

  mantissa = @float.mantissa(input)
  slice = (mantissa * slice_count) >> @float.mantissa_bits
  d = (F64(mantissa) - center(@float, slice).mantissa) * center(@float, slice).reciprocal
  series = (1.0 + d * @binomials[0]) + d * d * (@binomials[1] + d * @binomials[2])
  @of_octaves[@float.exponent(input) - 1] * @of_centers[slice] * series
}
