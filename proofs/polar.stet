// The steps of the proof that polar form converts back.

part of complex

internal proof fn round_trip_is_near(z: Complex) {
  spec size = max(z.re.abs(), z.im.abs())
  spec (magnitude, angle) = (z.to_polar().0, z.to_polar().1)
  spec back = Complex.from_polar(magnitude, angle)

  require assumed.hypot_is_bounded(), assumed.sin_and_cos_undo_atan2(), 1e-18 <= size <= 1e18

  claim (back.re - z.re).abs() <= 4e-15 * size and (back.im - z.im).abs() <= 4e-15 * size

  spec (cos, sin) = (angle.cos_full_range(), angle.sin_full_range())
  prove size <= magnitude <= 2 * size
  prove (cos - z.re / magnitude).abs() <= 1e-15 and (sin - z.im / magnitude).abs() <= 1e-15
  stretches_back(cos, z.re, magnitude, size)
  stretches_back(sin, z.im, magnitude, size)
  prove identical(
    back,
    Complex(times_keeping_zero(cos, magnitude), times_keeping_zero(sin, magnitude)),
  )
}

proof fn stretches_back(unit: F64, part: F64, magnitude: F64, size: F64) {
  require part.abs() <= size, 1e-18 <= size <= 1e18, size <= magnitude <= 2 * size
  require (unit - part / magnitude).abs() <= 1e-15

  claim unit.is_finite() and (times_keeping_zero(unit, magnitude) - part).abs() <= 4e-15 * size

  prove unit.is_finite()
  prove unit.abs() <= 2
  prove (unit * magnitude - part).abs() <= 3.5e-15 * size
  prove times_keeping_zero(unit, magnitude) == unit * magnitude
}
