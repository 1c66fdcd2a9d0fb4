// The exponential and the logarithm.

part of complex

// Returns e^self. A part that fits is returned even if e^re alone would overflow.
pub fn Complex.exp(self) -> Complex<T> { @by_symmetry(upper_exp) }

// Returns the natural logarithm whose imaginary part is from -pi to pi. The cut is the negative
// real axis, so -1 + 0i gives pi * i and -1 - 0i gives -pi * i. For zero the real part
// is -infinity.
pub fn Complex.ln(self) -> Complex<T> { @by_symmetry(upper_ln) }

pub Complex<T> is Smooth {
  fn exp(self) -> Complex<T> { @exp() }
  fn ln(self) -> Complex<T> { @ln() }
}

fn upper_exp(z: Complex) -> Complex {
  if z.re.is_finite() and not z.im.is_finite() { return undefined }
  stretched_by_exp(unit_at(z.im), z.re)
}

// Returns unit * e^x.
fn stretched_by_exp(unit: Complex, x: F64) -> Complex {
  if x > real.safe_exponent and unit.is_finite() {
    Complex(real.times_exp(unit.re, x), real.times_exp(unit.im, x))
  } else {
    stretched(unit, x.exp())
  }
}

fn upper_ln(z: Complex) -> Complex { Complex(ln_abs(z), z.arg()) }

// Returns ln |z|, even if |z| itself would overflow, be subnormal or round to 1.
fn ln_abs(z: Complex) -> F64 {
  magnitude = z.abs()
  if 0.5 < magnitude < 2 { return real.squares_minus_one(z.re, z.im).log1p() / 2 }
  if magnitude == infinity { return (z / 2).abs().ln() + ln_2 }
  if magnitude < F64.smallest_normal() { return (z * two_to_the_54).abs().ln() - 54 * ln_2 }
  magnitude.ln()
}
