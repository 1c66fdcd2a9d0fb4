// The trigonometric and hyperbolic functions, which have no cuts.

part of complex

// Beyond this, the real tanh rounds to 1.
const tanh_saturation = 22

pub fn Complex.sin(self) -> Complex<T> { @by_symmetry(z => swapped(swapped(z).sinh())) }
pub fn Complex.cos(self) -> Complex<T> { @by_symmetry(z => swapped(z).cosh().conj()) }
pub fn Complex.tan(self) -> Complex<T> { @by_symmetry(z => swapped(swapped(z).tanh())) }

pub fn Complex.sinh(self) -> Complex<T> { @by_symmetry(upper_sinh) }
pub fn Complex.cosh(self) -> Complex<T> { @by_symmetry(upper_cosh) }
pub fn Complex.tanh(self) -> Complex<T> { @by_symmetry(upper_tanh) }

// Returns i * conj(z). It turns each function into its hyperbolic twin, and unlike a product with i
// it's safe for zeros and infinities.
fn swapped(z: Complex) -> Complex { Complex(z.im, z.re) }

fn upper_sinh(z: Complex) -> Complex {
  unit = unit_at(z.im)
  if z.re.abs() > real.safe_exponent {
    return half_exp(z.re.abs(), Complex(unit.re * z.re.sign(), unit.im))
  }

  Complex(times_keeping_zero(z.re.sinh(), unit.re), times_keeping_zero(unit.im, z.re.cosh()))
}

fn upper_cosh(z: Complex) -> Complex {
  unit = unit_at(z.im)
  if z.re.abs() > real.safe_exponent {
    return half_exp(z.re.abs(), Complex(unit.re, unit.im * z.re.sign()))
  }

  sinh = z.re.sinh()
  im = if sinh == 0 { times_keeping_zero(sinh, unit.im) } else { times_keeping_zero(unit.im, sinh) }
  Complex(z.re.cosh() * unit.re, im)
}

// Returns unit * e^x / 2. For a large x, that's both unit * sinh(x) and unit * cosh(x).
fn half_exp(x: F64, unit: Complex) -> Complex {
  if unit.is_nan() {
    return if x == infinity { Complex(infinity, nan) } else { undefined }
  }

  Complex(real.times_exp(unit.re, x, scale: 0.5), real.times_exp(unit.im, x, scale: 0.5))
}

fn upper_tanh(z: Complex) -> Complex {
  (x, y) = (z.re, z.im)
  if y == 0 { return Complex(x.tanh(), y) }
  if x == 0 { return Complex(x, y.tan()) }
  if not y.is_finite() {
    return if x.abs() == infinity { Complex(x.sign(), 0) } else { undefined }
  }

  if x.abs() > tanh_saturation {
    unit = unit_at(y)
    return Complex(x.sign(), 4 * unit.re * unit.im * (-2 * x.abs()).exp())
  }

  // Kahan's formula has no subtraction, so it stays accurate next to the poles.
  (sinh, tan) = (x.sinh(), y.tan())
  secant_squared = 1 + tan * tan
  Complex(secant_squared * x.cosh() * sinh, tan) / (1 + secant_squared * sinh * sinh)
}
