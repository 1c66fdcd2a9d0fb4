// The inverse trigonometric and hyperbolic functions. The cuts are those of C, and the formulas are
// from Kahan's "Branch Cuts for Complex Elementary Functions".

part of complex

// Beyond this, each function differs from its limit for a large z by less than a rounding.
const far = 1e17

// Returns the arcsine whose real part is from -pi/2 to pi/2. The cuts are the real axis below -1
// and above 1.
pub fn Complex.asin(self) -> Complex<T> { @by_symmetry(upper_asin) }

// Returns the arccosine whose real part is from 0 to pi. The cuts are those of `asin`.
pub fn Complex.acos(self) -> Complex<T> { @by_symmetry(upper_acos) }

// Returns the arctangent whose real part is from -pi/2 to pi/2. The cuts are the imaginary axis
// below -i and above i, and at those two points the result is infinite.
pub fn Complex.atan(self) -> Complex<T> { @by_symmetry(z => swapped(swapped(z).atanh())) }

// Returns the inverse of `sinh` whose imaginary part is from -pi/2 to pi/2. The cuts are the
// imaginary axis below -i and above i.
pub fn Complex.asinh(self) -> Complex<T> { @by_symmetry(z => swapped(swapped(z).asin())) }

// Returns the inverse of `cosh` whose real part isn't negative, and whose imaginary part is
// from -pi to pi. The cut is the real axis below 1.
pub fn Complex.acosh(self) -> Complex<T> { @by_symmetry(z => swapped(upper_acos(z).conj())) }

// Returns the inverse of `tanh` whose imaginary part is from -pi/2 to pi/2. The cuts are the real
// axis below -1 and above 1, and at those two points the result is infinite.
pub fn Complex.atanh(self) -> Complex<T> { @by_symmetry(upper_atanh) }

fn upper_asin(z: Complex) -> Complex {
  claim if assumed.signs_are_sound() and is_finite_upper(z) {
    result.re.abs() <= pi / 2 and is_plus(result.im)
  }

  proof far_logarithm_is_plus(z)
  proof kahan_roots_are_in_quadrants(z)
  if z.re == 0 { return Complex(z.re, z.im.asinh()) }
  if is_far(z) { return Complex(z.re.atan2(z.im), ln_abs(z) + ln_2) }

  (below, above) = ((1 - z).sqrt(), (1 + z).sqrt())
  Complex(z.re.atan2(plain_product(below, above).re), asin_height(below, above))
}

fn upper_acos(z: Complex) -> Complex {
  claim if assumed.signs_are_sound() and is_finite_upper(z) {
    is_up_to(result.re, pi) and is_plus(-result.im)
  }

  proof far_logarithm_is_plus(z)
  proof kahan_roots_are_in_quadrants(z)
  if z.re == 0 { return Complex(pi / 2, -z.im.asinh()) }
  if is_far(z) { return Complex(z.arg(), -(ln_abs(z) + ln_2)) }

  (below, above) = ((1 - z).sqrt(), (1 + z).sqrt())
  Complex(2 * below.re.atan2(above.re), -asin_height(below, above))
}

// Returns the imaginary part of asin(z), given the square roots of 1 - z and 1 + z.
fn asin_height(below: Complex, above: Complex) -> F64 {
  plain_product(below.conj(), above).im.asinh()
}

fn upper_atanh(z: Complex) -> Complex {
  claim if assumed.signs_are_sound() and is_finite_upper(z) { is_up_to(result.im, pi / 2) }

  if z.re == 0 { return Complex(z.re, z.im.atan()) }
  if z.is_nan() { return undefined }
  if is_far(z) {
    return Complex(z.reciprocal().re, if z.im.is_nan() { nan } else { pi / 2 })
  }

  (x, y) = (z.re.abs(), z.im)

  // Right beside the pole, y * y would underflow.
  re = if x == 1 and y < 1e-150 {
    (ln_2 - y.ln()) / 2
  } else {
    (4 * x / ((1 - x) * (1 - x) + y * y)).log1p() / 4
  }

  // Negating would make -0.0 at the pole, where the angle should be 0.
  inside = 0 - real.squares_minus_one(x, y)
  proof atanh_angle_is_principal(x, y)
  Complex(re.copysign(z.re), (2 * y).atan2(inside) / 2)
}

fn is_far(z: Complex) -> Bool { z.re.abs() > far or z.im.abs() > far }

// Whether z is finite, and is above the real axis or on its upper side.
spec fn is_finite_upper(z: Complex) -> Bool { z.is_finite() and is_plus(z.im) }
