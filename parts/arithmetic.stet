// Products and quotients of complex floats. Sums and differences come from the `is vector` line.

part of complex

// This is `self * other`. No step underflows, and a part of the result is only infinite if its
// value is too large, or if an operand is infinite.
pub fn Complex.times(self, other: Complex<T>) -> Complex<T> {
  Complex<T>.nearest(product(@to_f64(), other.to_f64()))
}

// This is `self / other`. No step overflows or underflows unless the result does. Dividing by zero
// gives an infinity, or NaN for zero itself.
pub fn Complex.over(self, other: Complex<T>) -> Complex<T> {
  Complex<T>.nearest(quotient(@to_f64(), other.to_f64()))
}

// Returns 1 / self. Unlike that quotient, it gives a zero part the sign that keeps the result on
// the right side of a branch cut, and takes zero to an infinity that has no NaN part.
pub fn Complex.reciprocal(self) -> Complex<T> { @by_symmetry(upper_reciprocal) }

fn product(z: Complex, w: Complex) -> Complex {
  plain = plain_product(z, w)
  if not plain.is_finite() { return extreme_product(z, w) }

  // A term that underflowed can change a part, or its sign, but only a part that's tiny itself.
  if not is_tiny(plain.re) and not is_tiny(plain.im) { return plain }
  if is_moderate(z) and is_moderate(w) { return plain }

  wide = wide_product(z, w)
  Complex(
    if is_tiny(plain.re) { wide.re } else { plain.re },
    if is_tiny(plain.im) { wide.im } else { plain.im },
  )
}

fn is_tiny(x: F64) -> Bool { x.abs() < 1e-290 }

fn wide_product(z: Complex, w: Complex) -> Complex { from_wide(to_wide(z).mul(to_wide(w))) }

fn plain_product(z: Complex, w: Complex) -> Complex {
  Complex(z.re * w.re - z.im * w.im, z.re * w.im + z.im * w.re)
}

fn extreme_product(z: Complex, w: Complex) -> Complex {
  if z.is_finite() and w.is_finite() { return wide_product(z, w) }
  if z.is_nan() or w.is_nan() { return undefined }

  // The formula can make NaNs of both parts, when the product should be infinite.
  plain = plain_product(z, w)
  if plain.is_infinite() { plain } else { plain_product(direction(z), direction(w)) * infinity }
}

fn quotient(z: Complex, w: Complex) -> Complex {
  if is_moderate(z) and is_moderate(w) and not w.is_zero() {
    plain_product(z, w.conj()) / (w.re * w.re + w.im * w.im)
  } else {
    extreme_quotient(z, w)
  }
}

fn extreme_quotient(z: Complex, w: Complex) -> Complex {
  if z.is_nan() or w.is_nan() or (z.is_infinite() and w.is_infinite()) { return undefined }
  if w.is_zero() { return z * infinity.copysign(w.re) }
  if z.is_finite() and w.is_finite() { return wide_quotient(to_wide(z), to_wide(w)) }

  heading = plain_product(direction(z), direction(w).conj())
  if z.is_infinite() { heading * infinity } else { zero_toward(heading) }
}

fn wide_quotient(z: ComplexOver<Wide>, w: ComplexOver<Wide>) -> Complex {
  over_abs_squared(z.mul(w.conj()), w)
}

// This isn't a quotient, since a product with 1 + 0i can change the sign of a zero.
fn wide_reciprocal(z: ComplexOver<Wide>) -> Complex { over_abs_squared(z.conj(), z) }

// Returns top / |w|^2.
inline fn over_abs_squared(top: ComplexOver<Wide>, w: ComplexOver<Wide>) -> Complex {
  bottom = w.abs_squared()
  from_wide(ComplexOver(top.re.div(bottom), top.im.div(bottom)))
}

fn upper_reciprocal(z: Complex) -> Complex {
  if z.is_zero() { return Complex(infinity.copysign(z.re), -0.0) }
  inverse = quotient(one, z)
  Complex(inverse.re.copysign(z.re), -inverse.im.abs())
}

// Whether the parts of z can be multiplied by others like them without overflow or underflow.
fn is_moderate(z: Complex) -> Bool { is_moderate_part(z.re) and is_moderate_part(z.im) }

fn is_moderate_part(x: F64) -> Bool { 1e-150 <= x.abs() <= 1e150 or x == 0 }

fn zero_toward(z: Complex) -> Complex { Complex((0.0).copysign(z.re), (0.0).copysign(z.im)) }

// Returns a finite number that points the same way as z, which mustn't be NaN.
fn direction(z: Complex) -> Complex {
  if z.is_finite() { z } else { Complex(unit_if_infinite(z.re), unit_if_infinite(z.im)) }
}

fn unit_if_infinite(x: F64) -> F64 {
  if x.abs() == infinity { x.sign() } else { (0.0).copysign(x) }
}

fn to_wide(z: Complex) -> ComplexOver<Wide> { ComplexOver(Wide(z.re), Wide(z.im)) }

fn from_wide(z: ComplexOver<Wide>) -> Complex { Complex(z.re.to_f64(), z.im.to_f64()) }
