import complex { Complex }
import ./helpers { c, edge_grid, is_same, samples }

// Returns every function's value at z. Those of two numbers take w as well.
fn values<T: Float + Ordered>(z: Complex<T>, w: Complex<T>) -> List<Complex<T>> {
  [z * w, z / w, z.reciprocal(), z.sqrt(), z.powi(7), z.powi(-7), z.powf(w.re), z.pow(w)].list()
    + [z.exp(), z.ln(), z.sin(), z.cos(), z.tan(), z.sinh(), z.cosh(), z.tanh()]
    + [z.asin(), z.acos(), z.atan(), z.asinh(), z.acosh(), z.atanh()]
    + [Complex.from_polar(z.re, z.im), z.root(3)]
    + z.roots(5)
}

test "a finite argument never gives a NaN part" (seed: u64) {
  on_edges = edge_grid.filter(z => z.is_finite())
  for z in on_edges + samples(seed, 1020) {
    if z.is_zero() { continue }
    for value in values(z, c(-2.5, 3)) { expect not value.re.is_nan() and not value.im.is_nan() }
  }
}

test "an F32 result is the F64 result, rounded" (seed: u64) {
  w = Complex<F32>(-2.5, 3)
  for sample in samples(seed, 4) + samples(seed, 140) {
    z = Complex<F32>.nearest(sample)
    precise = values(z.to_f64(), w.to_f64())
    for at, value in values(z, w) { expect is_same(value, Complex<F32>.nearest(precise[at])) }
  }
}
