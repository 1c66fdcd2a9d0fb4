// Magnitudes, angles and polar form.

part of complex

// Returns the magnitude, which is only infinite if its value is too large or a part is infinite.
pub fn Complex.abs(self) -> T { T(F64(@re).hypot(F64(@im))) }

// Returns the angle from the positive real axis, from -pi to pi. The cut is the negative real axis,
// where an imaginary part of 0.0 gives pi and -0.0 gives -pi. In F32 that's just over the true pi,
// so `from_polar` takes it back to the other side. Degrees keep the side.
pub fn Complex.arg(self) -> T { T(F64(@im).atan2(F64(@re))) }

// Returns the magnitude and the angle, as `abs` and `arg` do.
pub fn Complex.to_polar(self) -> (T, T) { (@abs(), @arg()) }

// Returns magnitude * e^(angle * i), where the angle is in radians and may have any size.
pub fn Complex.from_polar(magnitude: T, angle: T) -> Complex<T> {
  Complex<T>.nearest(stretched(unit_at(F64(angle)), F64(magnitude)))
}

// Returns the point on the unit circle at this angle, or NaN if the angle isn't finite.
fn unit_at(angle: F64) -> Complex { Complex(angle.cos_full_range(), angle.sin_full_range()) }

// Returns unit * magnitude, except that a number on an axis stays on it, and that zero and infinity
// don't need a direction.
fn stretched(unit: Complex, magnitude: F64) -> Complex {
  if unit.is_nan() {
    if magnitude == 0 { return zero }
    return if magnitude.abs() == infinity { Complex(infinity, nan) } else { undefined }
  }

  Complex(times_keeping_zero(unit.re, magnitude), times_keeping_zero(unit.im, magnitude))
}
