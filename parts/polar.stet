// Magnitudes, angles and polar form.

part of complex

// Returns the magnitude, which is only infinite if its value is too large or a part is infinite.
pub fn Complex.abs(self) -> T { T(F64(@re).hypot(F64(@im))) }

// Returns the angle from the positive real axis, from -pi to pi. The cut is the negative real axis,
// where an imaginary part of 0.0 gives pi and -0.0 gives -pi. In F32 that's just over the true pi,
// so `from_polar` takes it back to the other side. Degrees keep the side.
pub fn Complex.arg(self) -> T { T(F64(@im).atan2(F64(@re))) }

// Returns the magnitude and the angle, as `abs` and `arg` do.
pub fn Complex.to_polar(self) -> (T, T) { (@abs(), @arg()) }

// Returns magnitude * e^(angle * i), where the angle is in radians and may have any size.
pub fn Complex.from_polar(magnitude: T, angle: T) -> Complex<T> {
  Complex<T>.nearest(stretched(unit_at(F64(angle)), F64(magnitude)))
}

// Returns the point on the unit circle at this angle, or NaN if the angle isn't finite.
fn unit_at(angle: F64) -> Complex { Complex(angle.cos_full_range(), angle.sin_full_range()) }

// The angle half_turns * pi + offset. One float can't be exactly on an axis, since pi is rounded,
// and would lose a small offset from one. On an axis, the sign of a zero offset picks the side.
type Angle { half_turns: F64, offset: F64 }

// Returns the angle of z, measured from the nearest axis.
fn angle_of(z: Complex) -> Angle {
  (x, y) = (z.re, z.im.abs())
  upper = if is_on_diagonal(z) {
    diagonal_angle(z)
  } else if y > x.abs() {
    Angle { half_turns: 0.5, offset: -x.atan2(y) }
  } else if has_minus_sign(x) {
    Angle { half_turns: 1, offset: -y.atan2(-x) }
  } else {
    Angle { half_turns: 0, offset: y.atan2(x) }
  }

  if has_minus_sign(z.im) { upper.times(-1) } else { upper }
}

fn Angle.times(self, factor: F64) -> Angle {
  Angle {
    half_turns: times_keeping_zero(@half_turns, factor),
    offset: times_keeping_zero(@offset, factor),
  }
}

// Returns the point on the unit circle at this angle, or NaN if the angle isn't finite.
fn Angle.unit(self) -> Complex {
  is_clockwise = has_minus_sign(@half_turns)
  Angle { half_turns, offset } = if is_clockwise { @times(-1) } else { self }
  within_turn = half_turns % 2
  quarters = (2 * within_turn).round()
  rest = within_turn - quarters / 2

  // Adding a zero could change the sign of a zero offset.
  Complex { re, im } = unit_at(if rest == 0 { offset } else { rest * pi + offset })
  unit = if quarters == 1 {
    Complex(-im, re)
  } else if quarters == 2 {
    Complex(-re, -im)
  } else if quarters == 3 {
    Complex(im, -re)
  } else {
    Complex(re, im)
  }

  if is_clockwise { unit.conj() } else { unit }
}

// Returns unit * magnitude, except that a number on an axis stays on it, and that zero and infinity
// don't need a direction.
fn stretched(unit: Complex, magnitude: F64) -> Complex {
  if unit.is_nan() {
    if magnitude == 0 { return zero }
    return if magnitude.abs() == infinity { Complex(infinity, nan) } else { undefined }
  }

  Complex(times_keeping_zero(unit.re, magnitude), times_keeping_zero(unit.im, magnitude))
}
