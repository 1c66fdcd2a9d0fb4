// Roots.

part of complex

// Returns the square root whose real part isn't negative. The cut is the negative real axis, so
// -4 + 0i gives 2i and -4 - 0i gives -2i.
pub fn Complex.sqrt(self) -> Complex<T> { @by_symmetry(upper_sqrt) }

fn upper_sqrt(z: Complex) -> Complex {
  if z.is_zero() { return zero }
  if z.im == infinity { return Complex(infinity, infinity) }

  // The smaller part comes from a division, since a subtraction would lose its digits.
  larger = larger_part_of_sqrt(z.re.abs(), z.im)
  smaller = z.im / (2 * larger)
  if z.re >= 0 { Complex(larger, smaller) } else { Complex(smaller, larger) }
}

// Scaling by a power of 4 is exact, and keeps the sum from overflowing or losing digits.
fn larger_part_of_sqrt(x: F64, y: F64) -> F64 {
  size = max(x, y)
  scale = if size > 1e300 { 0.5 } else if size < 1e-300 { (1.0).ldexp(54) } else { 1.0 }
  (a, b) = (x * (scale * scale), y * (scale * scale))
  ((a + a.hypot(b)) / 2).sqrt() / scale
}
