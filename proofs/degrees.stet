// The steps of the proof that an angle in degrees is in its number's quadrant.

part of complex

proof fn tiny_slopes_are_acute(z: Complex) {
  spec scaled = (z.im * two_to_the_54).atan2(z.re)

  claim if has_upper_angle(z) and z.re > 0 { is_up_to(scaled.to_degrees() / two_to_the_54, 90) }

  if not (has_upper_angle(z) and z.re > 0) { return }
  prove is_plus(z.im * two_to_the_54)
  prove is_up_to(scaled, pi / 2)
  prove is_up_to(scaled.to_degrees(), 90)
}

proof fn degrees_from_axes_are_principal(z: Complex) {
  claim if has_upper_angle(z) { is_upper_angle_of(z, angle_of(z).degrees()) }

  if not has_upper_angle(z) { return }
  prove lies_in_quadrant_of(angle_of(z), z)
  quadrants_in_degrees(angle_of(z), z)
}

// Each offset stays within the quadrant that z is in.
spec fn lies_in_quadrant_of(angle: Angle, z: Complex) -> Bool {
  if has_minus_sign(z.re) {
    (angle.half_turns == 0.5 and is_up_to(angle.offset, pi / 2))
      or (angle.half_turns == 0.75 and angle.offset == 0)
      or (angle.half_turns == 1 and is_up_to(-angle.offset, pi / 2))
  } else {
    (is_up_to(angle.half_turns, 0) and is_up_to(angle.offset, pi / 2))
      or (angle.half_turns == 0.25 and angle.offset == 0)
      or (angle.half_turns == 0.5 and is_up_to(-angle.offset, pi / 2))
  }
}

proof fn quadrants_in_degrees(angle: Angle, z: Complex) {
  require lies_in_quadrant_of(angle, z)

  claim is_upper_angle_of(z, angle.degrees())

  prove if is_up_to(angle.offset, pi / 2) { is_up_to(angle.offset.to_degrees(), 90) }
  prove if is_up_to(-angle.offset, pi / 2) { is_up_to(-angle.offset.to_degrees(), 90) }
}
