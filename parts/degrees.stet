// Polar form with angles in degrees. Unlike pi, 180 is exact, so an angle can be measured from the
// nearest axis before anything is rounded.

part of complex

// An angle below this may be subnormal in radians, where it would lose digits. It's so small that
// in radians it equals its sine and its tangent. The limit has so much room on both sides that it
// serves for an angle in either unit.
const tiny_angle = 1e-300

// Returns the number with this magnitude at an angle in degrees, which may have any size. A
// multiple of 90 is exactly on an axis. If the magnitude is positive, an imaginary zero then has
// the angle's sign, and a real zero is positive.
pub fn Complex.from_polar_degrees(magnitude: T, angle: T) -> Complex<T> {
  value = Complex<T>.nearest(counterclockwise(F64(magnitude), F64(angle.abs())))
  mirrored_if_below(value, F64(angle))
}

// The angle mustn't have a minus sign.
fn counterclockwise(magnitude: F64, degrees: F64) -> Complex {
  if 0 < degrees < tiny_angle {
    return Complex(magnitude, (magnitude * degrees).to_radians())
  }

  stretched(unit_at_degrees(degrees), magnitude)
}

// Returns the point on the unit circle at an angle in degrees that has no minus sign. This and its
// two helpers each reflect the second half of their range onto the first, by an exact subtraction.
//
// It can't use `Angle.unit`. Dividing by 180 to get half turns would round the angle, and turning
// by quarters would make a -0.0 at 90 and at 180, where reflecting leaves 0.0.
fn unit_at_degrees(angle: F64) -> Complex {
  degrees = angle % 360
  if degrees > 180 { unit_in_half_turn(360 - degrees).conj() } else { unit_in_half_turn(degrees) }
}

fn unit_in_half_turn(degrees: F64) -> Complex {
  if degrees > 90 { -unit_in_quadrant(180 - degrees).conj() } else { unit_in_quadrant(degrees) }
}

fn unit_in_quadrant(degrees: F64) -> Complex {
  // The sine and the cosine of a rounded pi / 4 differ, which would miss the diagonal.
  if degrees == 45 { return Complex((0.5).sqrt(), (0.5).sqrt()) }
  if degrees < 45 { return unit_at(degrees.to_radians()) }
  mirrored = unit_at((90 - degrees).to_radians())
  Complex(mirrored.im, mirrored.re)
}

// Returns the angle from the positive real axis in degrees, from -180 to 180, with the same cut as
// `arg`. On an axis or a diagonal, it's exactly a multiple of 45.
pub fn Complex.arg_degrees(self) -> T {
  // Mirroring negates an angle, just as it does an imaginary part.
  @by_symmetry(z => Complex(0.0, upper_degrees(z))).im
}

fn upper_degrees(z: Complex) -> F64 {
  claim if has_upper_angle(z) { is_upper_angle_of(z, result) }

  proof tiny_slopes_are_acute(z)
  proof degrees_from_axes_are_principal(z)

  // A tiny slope is itself the angle in radians, which could lose digits or vanish though the angle
  // in degrees fits. Scaling such a slope scales its angle alike, so it's scaled up to convert it.
  if z.re.is_finite() and z.re > 0 and z.im / z.re < tiny_angle {
    return (z.im * two_to_the_54).atan2(z.re).to_degrees() / two_to_the_54
  }

  angle_of(z).degrees()
}

// Whether z has an angle on the upper side of the real axis, and `atan2` does as we assume.
spec fn has_upper_angle(z: Complex) -> Bool {
  assumed.atan2_keeps_quadrants() and not z.re.is_nan() and is_plus(z.im)
}

spec fn is_upper_angle_of(z: Complex, degrees: F64) -> Bool {
  is_up_to(degrees, 180) and if z.re < 0 { degrees >= 90 } and if z.re > 0 { degrees <= 90 }
}
