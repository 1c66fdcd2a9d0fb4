// Roots.

part of complex

// Which root to take, such as 3 for a cube root.
pub type Degree = Int where it >= 1

// Up to this degree, the number whose root is taken can be scaled into the normal range by a power
// of 2^degree.
const largest_scaled_degree = 1000

// Returns the square root whose real part isn't negative. The cut is the negative real axis, so
// -4 + 0i gives 2i and -4 - 0i gives -2i.
pub fn Complex.sqrt(self) -> Complex<T> { @by_symmetry(upper_sqrt) }

// Returns the principal root, whose angle is `arg() / degree`. The cut is the negative real axis,
// so the cube root of -8 + 0i is 1 + 1.732i and not -2.
pub fn Complex.root(self, degree: Degree) -> Complex<T> { @by_symmetry(z => upper_root(z, degree)) }

// Returns all `degree` of the roots, counterclockwise from the principal one.
pub fn Complex.roots(self, degree: Degree) -> List<Complex<T>> {
  claim result.size == degree
  claim identical(result[0], @root(degree))

  principal = @root(degree)
  if degree == 1 { return [principal] }
  if degree == 2 { return [principal, -principal] }

  z = @to_f64()
  magnitude = root_of_magnitude(z, degree)
  angle = angle_of(z)
  var all: List<Complex<T>> = [principal]
  for k in 1..degree {
    // Going the shorter way around makes the roots of a real number exact mirror images.
    turns = if angle.half_turns + 2 * F64(k) <= F64(degree) { k } else { k - degree }
    unit = Angle { ..angle, half_turns: angle.half_turns + 2 * F64(turns) }.over(degree).unit()
    all.push(Complex<T>.nearest(stretched(unit, magnitude)))
  }

  all
}

fn upper_root(z: Complex, degree: Degree) -> Complex {
  if degree == 1 { return z }
  if degree == 2 { return upper_sqrt(z) }
  stretched(angle_of(z).over(degree).unit(), root_of_magnitude(z, degree))
}

// Returns |z|^(1 / degree), even if |z| itself would overflow or be subnormal.
fn root_of_magnitude(z: Complex, degree: Degree) -> F64 {
  if z.is_zero() or not z.is_finite() { return z.abs() }
  n = F64(degree)
  if degree > largest_scaled_degree { return (ln_abs(z) / n).exp() }

  (_, exponent) = max(z.re.abs(), z.im.abs()).frexp()
  shift = exponent / degree
  reduced = z.re.ldexp(-shift * degree).hypot(z.im.ldexp(-shift * degree))

  // 1 / n is rounded, and a step of Newton's method makes up for that.
  guess = reduced.pow(1 / n)
  power = guess.pow(n)
  (guess - guess * ((power - reduced) / power / n)).ldexp(shift)
}

fn upper_sqrt(z: Complex) -> Complex {
  claim if assumed.hypot_is_bounded() and z.is_finite() and not has_minus_sign(z.im) {
    result.is_finite()
      and not has_minus_sign(result.re)
      and not has_minus_sign(result.im)
      and if z.re > 0 { result.re > 0 }
      and if z.re < 0 { result.im > 0 }
  }

  if z.is_zero() { return zero }
  if z.im == infinity { return Complex(infinity, infinity) }

  // The smaller part comes from a division, since a subtraction would lose its digits.
  larger = larger_part_of_sqrt(z.re.abs(), z.im)
  smaller = z.im / (2 * larger)
  proof sqrt_parts_fit(z.re.abs(), z.im)
  if z.re >= 0 { Complex(larger, smaller) } else { Complex(smaller, larger) }
}

// Scaling by a power of 4 is exact, and keeps the sum from overflowing or losing digits.
fn larger_part_of_sqrt(x: F64, y: F64) -> F64 {
  size = max(x, y)
  scale = if size > 1e300 { 0.5 } else if size < 1e-300 { two_to_the_54 } else { 1.0 }
  (a, b) = (x * (scale * scale), y * (scale * scale))
  ((a + a.hypot(b)) / 2).sqrt() / scale
}
