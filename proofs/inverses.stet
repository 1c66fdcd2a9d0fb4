// The steps of the proofs about which side of its cut each inverse function takes.

part of complex

proof fn far_logarithm_is_plus(z: Complex) {
  spec applies = assumed.signs_are_sound() and is_finite_upper(z) and is_far(z)

  claim if applies { ln_abs(z) + ln_2 > 0 }

  if not applies { return }
  prove z.abs() > far
  prove (z / 2).is_finite() and max((z.re / 2).abs(), (z.im / 2).abs()) > 2
  prove (z / 2).abs() > 2
  prove z.abs().ln() > 0 and (z / 2).abs().ln() > 0
  plus_ln_2((z / 2).abs().ln())
  prove ln_abs(z) > 0
  plus_ln_2(ln_abs(z))
}

proof fn plus_ln_2(x: F64) {
  require x > 0

  claim x + ln_2 > 0
}

// The root of 1 - z is in the fourth quadrant and that of 1 + z in the first, so the terms of
// Kahan's formulas never have opposite signs.
proof fn kahan_roots_are_in_quadrants(z: Complex) {
  spec (below, above) = ((1 - z).sqrt(), (1 + z).sqrt())
  spec applies = assumed.signs_are_sound() and is_finite_upper(z) and not is_far(z)

  claim if applies {
    is_up_to(below.re.atan2(above.re), pi / 2)
      and is_up_to(2 * below.re.atan2(above.re), pi)
      and is_plus(plain_product(below, above).re)
      and is_plus(asin_height(below, above))
  }

  if not applies { return }
  prove (1 - z).is_finite() and (1 + z).is_finite()
  prove below.is_finite() and is_plus(below.re) and is_plus(-below.im)

  // 1 + z is on z's side of the real axis, where 1 - z was on the other.
  prove above.is_finite() and is_plus(above.re) and is_plus(above.im)
  products_are_plus(below, above)
  prove is_up_to(below.re.atan2(above.re), pi / 2)
  scaling_an_angle(below.re.atan2(above.re))
}

proof fn products_are_plus(below: Complex, above: Complex) {
  require below.is_finite(), is_plus(below.re), is_plus(-below.im)
  require above.is_finite(), is_plus(above.re), is_plus(above.im)

  claim is_plus(plain_product(below, above).re) and is_plus(plain_product(below.conj(), above).im)

  prove is_plus(below.re * above.re) and is_plus(-(below.im * above.im))
  prove is_plus(below.re * above.im) and is_plus(-below.im * above.re)
}

proof fn atanh_angle_is_principal(x: F64, y: F64) {
  spec inside = 0 - real.squares_minus_one(x, y)
  spec applies = assumed.signs_are_sound() and 0 <= x <= far and is_up_to(y, far)

  claim if applies { is_up_to((2 * y).atan2(inside) / 2, pi / 2) }

  if not applies { return }
  prove not inside.is_nan() and is_plus(2 * y)
  prove is_up_to((2 * y).atan2(inside), pi)
  scaling_an_angle((2 * y).atan2(inside))
}

proof fn scaling_an_angle(angle: F64) {
  require is_up_to(angle, pi)

  claim is_up_to(angle / 2, pi / 2) and if angle <= pi / 2 { is_up_to(2 * angle, pi) }
}
