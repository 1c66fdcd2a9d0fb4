import complex { Complex }
import random

pub const inf: F64 = F64.infinity()
pub const nan: F64 = F64.nan()
pub const largest: F64 = F64.max_value()
pub const smallest = 5e-324

// Zeros, ones, the ends of the range and the values beyond it, with both signs.
pub const edges: List<F64> =
  [0.0, smallest, 1e-200, 0.5, 1.0, 2.0, 1e200, largest, inf].flat_map(x => [x, -x].list()) + [nan]

// Every number whose two parts are edges.
pub const edge_grid: List<Complex> = edges.flat_map(re => edges.map(im => c(re, im)))

// This is acosh(2), which several of the inverse functions have as a part on their cuts.
pub const acosh_2 = 1.3169578969248168

// Makes a Complex from literals, which may be whole numbers.
pub fn c(re: F64, im: F64) -> Complex { Complex(re, im) }

// Unlike `==`, this tells the two zeros apart and takes a NaN to equal itself.
pub fn is_same<T: Float + Ordered>(z: Complex<T>, w: Complex<T>) -> Bool {
  F64(z.re).bits() == F64(w.re).bits() and F64(z.im).bits() == F64(w.im).bits()
}

// A zero has a sign too. This doesn't use the package's own test, which could share a mistake.
pub fn have_same_sign(x: F64, y: F64) -> Bool { (x.bits() >> 63) == (y.bits() >> 63) }

// Whether z is within that many epsilons of `expected`, relative to the magnitude of `expected`.
pub fn is_close(z: Complex, expected: Complex, epsilons: F64 = 4) -> Bool {
  tolerance = epsilons * F64.epsilon() * max(expected.re.abs(), expected.im.abs())
  z.re.is_near(expected.re, tolerance) and z.im.is_near(expected.im, tolerance)
}

// Whether the distance from z to `expected` is at most that many F32 epsilons of its magnitude.
pub fn is_close_in_f32(z: Complex<F32>, expected: Complex<F32>, epsilons: F32 = 1) -> Bool {
  (z - expected).abs() <= epsilons * F32.epsilon() * expected.abs()
}

// Returns z * 2^exponent.
pub fn scaled(z: Complex, exponent: Int) -> Complex {
  Complex(z.re.ldexp(exponent), z.im.ldexp(exponent))
}

// Generated floats lean toward a few round values, so tests draw their own from a seed. The parts
// have any signs, and exponents that are at most `spread` from 0.
pub fn samples(seed: u64, spread: Int) -> List<Complex> {
  var rng = random.new(seed), drawn = List<Complex>()
  for _ in 0..50 {
    z = Complex(2 * rng.float() - 1, 2 * rng.float() - 1)
    exponent = rng.below(2 * spread + 1) - spread
    drawn.push(scaled(z, exponent))
    drawn.push(Complex(z.re.ldexp(exponent), z.im.ldexp(rng.below(2 * spread + 1) - spread)))
  }

  drawn
}
