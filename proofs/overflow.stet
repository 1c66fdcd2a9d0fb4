// The steps of the proofs that a product or a quotient doesn't overflow on the way.

part of complex

spec fn is_part_under(x: F64, limit: F64) -> Bool { x == 0 or F64(x.frexp().1) <= limit }

spec fn are_parts_under(z: Complex, limit: F64) -> Bool {
  is_part_under(z.re, limit) and is_part_under(z.im, limit)
}

spec fn has_no_nan(z: Complex) -> Bool { not z.re.is_nan() and not z.im.is_nan() }

spec fn are_wides_sound(z: ComplexOver<Wide>, range: F64) -> Bool {
  z.re.is_sound(range) and z.im.is_sound(range)
}

spec fn are_wides_under(z: ComplexOver<Wide>, limit: F64) -> Bool {
  z.re.is_under(limit) and z.im.is_under(limit)
}

// proved.stet counts exponents in Ints, and a Wide counts them in floats.
internal proof fn exponents_as_floats(a: Int, b: Int) {
  require -1100 <= a <= 1100, -1100 <= b <= 1100

  claim if a <= b { F64(a) <= F64(b) }
  claim if a + b <= 1022 { F64(a) + F64(b) <= 1022.1 }
  claim if a - b <= 1019 { F64(a) - F64(b) <= 1019.1 }
}

internal proof fn product_fits(z: Complex, w: Complex, z_limit: F64, w_limit: F64) {
  require assumed.ldexp_scales(), z.is_finite(), w.is_finite()
  require z_limit.abs() <= 1101, w_limit.abs() <= 1101

  claim has_no_nan(z * w)
  claim if are_parts_under(z, z_limit)
      and are_parts_under(w, w_limit)
      and z_limit + w_limit <= 1022.1 {
    (z * w).is_finite()
  }

  widened_range(z, z_limit)
  widened_range(w, w_limit)
  wide_product_range(to_wide(z), to_wide(w), z_limit, w_limit)
  narrowed_range(to_wide(z).mul(to_wide(w)), z_limit + w_limit + 2.1)
}

proof fn widened_range(z: Complex, limit: F64) {
  require z.is_finite()

  claim are_wides_sound(to_wide(z), 1101)
    and if are_parts_under(z, limit) { are_wides_under(to_wide(z), limit) }

  wide.new_range(z.re)
  wide.new_range(z.im)
}

proof fn narrowed_range(z: ComplexOver<Wide>, limit: F64) {
  require assumed.ldexp_scales(), are_wides_sound(z, 8200)

  claim has_no_nan(from_wide(z))
  claim if are_wides_under(z, limit) and limit <= 1024.5 { from_wide(z).is_finite() }

  wide.to_f64_range(z.re)
  wide.to_f64_range(z.im)
}

proof fn wide_product_range(
  z: ComplexOver<Wide>,
  w: ComplexOver<Wide>,
  z_limit: F64,
  w_limit: F64,
) {
  require assumed.ldexp_scales(), are_wides_sound(z, 1101), are_wides_sound(w, 1101)
  require z_limit.abs() <= 1101, w_limit.abs() <= 1101

  claim are_wides_sound(z.mul(w), 3500)
  claim if are_wides_under(z, z_limit) and are_wides_under(w, w_limit) {
    are_wides_under(z.mul(w), z_limit + w_limit + 2.1)
  }

  spec limit = z_limit + w_limit + 0.01
  wide.product_range(z.re, w.re, z_limit, w_limit)
  wide.product_range(z.im, w.im, z_limit, w_limit)
  wide.product_range(z.re, w.im, z_limit, w_limit)
  wide.product_range(z.im, w.re, z_limit, w_limit)
  wide.sum_range(z.re.mul(w.re), z.im.mul(w.im).neg(), limit)
  wide.sum_range(z.re.mul(w.im), z.im.mul(w.re), limit)
  prove limit + 2.01 <= z_limit + w_limit + 2.1
}

spec fn does_part_reach(x: F64, limit: F64) -> Bool { x != 0 and F64(x.frexp().1) >= limit }

internal proof fn quotient_fits(z: Complex, w: Complex, z_limit: F64, w_limit: F64) {
  require assumed.ldexp_scales(), z.is_finite(), w.is_finite()
  require z_limit.abs() <= 1101, w_limit.abs() <= 1101
  require are_parts_under(z, z_limit),
    does_part_reach(w.re, w_limit) or does_part_reach(w.im, w_limit)

  claim has_no_nan(z / w) and if z_limit - w_limit <= 1019.1 { (z / w).is_finite() }

  if is_moderate(z) and is_moderate(w) {
    plain_quotient_fits(z, w)
  } else {
    widened_range(z, z_limit)
    wide.new_range(w.re)
    wide.new_range(w.im)
    wide_quotient_fits(to_wide(z), to_wide(w), z_limit, w_limit)
  }
}

spec fn plain_quotient(z: Complex, w: Complex) -> Complex {
  plain_product(z, w.conj()) / (w.re * w.re + w.im * w.im)
}

// One bound on w would be too loose, since a large top can't come with a small bottom. So this
// splits w's range into bands, each as wide as it can be.
proof fn plain_quotient_fits(z: Complex, w: Complex) {
  require is_moderate(z), is_moderate(w), not w.is_zero()

  claim plain_quotient(z, w).is_finite()

  spec size = max(w.re.abs(), w.im.abs())
  if size <= 1e-143 {
    band_fits(z, w, 1e-150, 1e-143)
  } else if size <= 1e-129 {
    band_fits(z, w, 1e-143, 1e-129)
  } else if size <= 1e-101 {
    band_fits(z, w, 1e-129, 1e-101)
  } else if size <= 1e-45 {
    band_fits(z, w, 1e-101, 1e-45)
  } else if size <= 1e67 {
    band_fits(z, w, 1e-45, 1e67)
  } else {
    band_fits(z, w, 1e67, 1e150)
  }
}

proof fn band_fits(z: Complex, w: Complex, low: F64, high: F64) {
  spec term = 1e150 * high

  require z.re.abs() <= 1e150,
    z.im.abs() <= 1e150,
    0 < low <= max(w.re.abs(), w.im.abs()) <= high < infinity
  require lemmas.can_double(term), lemmas.can_double(high * high), low * low > 0
  require (term + term) / (low * low) < infinity

  claim plain_quotient(z, w).is_finite()

  spec top = plain_product(z, w.conj())
  spec bottom = w.re * w.re + w.im * w.im
  lemmas.product_size(z.re, w.re, 1e150, high)
  lemmas.sum_size(z.re * w.re, z.im * -w.im, term)
  lemmas.sum_size(z.re * -w.im, z.im * w.re, term)

  // Each part of the top is a sum of two such terms.
  prove top.re.abs() <= term + term and top.im.abs() <= term + term
  squares_range(w.re, w.im, low, high)
  lemmas.quotient_size(top.re, bottom, term + term, low * low)
}

proof fn squares_range(x: F64, y: F64, low: F64, high: F64) {
  require 0 < low <= max(x.abs(), y.abs()) <= high < infinity, lemmas.can_double(high * high)

  claim low * low <= x * x + y * y <= high * high + high * high

  lemmas.product_size(x, x, high, high)
  lemmas.sum_size(x * x, y * y, high * high)
  lemmas.square_range(if x.abs() >= low { x } else { y }, low)
  prove x * x + y * y >= x * x and x * x + y * y >= y * y
}

proof fn wide_quotient_fits(
  z: ComplexOver<Wide>,
  w: ComplexOver<Wide>,
  z_limit: F64,
  w_limit: F64,
) {
  require assumed.ldexp_scales(), are_wides_sound(z, 1101), are_wides_sound(w, 1101)
  require z_limit.abs() <= 1101, w_limit.abs() <= 1101
  require are_wides_under(z, z_limit), w.re.reaches(w_limit) or w.im.reaches(w_limit)

  claim has_no_nan(wide_quotient(z, w))
  claim if z_limit - w_limit <= 1019.1 { wide_quotient(z, w).is_finite() }

  spec size = wide.larger_exponent(w.re, w.im)
  spec (top, bottom) = (z.mul(w.conj()), w.abs_squared())
  spec (top_limit, bottom_limit) = (z_limit + size + 2.1, size + size - 1.01 - 0.01)
  prove w_limit <= size <= 1101
    and are_wides_under(w, size)
    and (w.re.reaches(size) or w.im.reaches(size))
  wide.negation_range(w.im, 1101, size)
  wide_product_range(z, w.conj(), z_limit, size)
  wide.product_range(w.re, w.re, size, size)
  wide.product_range(w.im, w.im, size, size)
  wide.sum_range(w.re.mul(w.re), w.im.mul(w.im), size + size - 1.01)
  prove bottom.is_sound(3500) and bottom.reaches(bottom_limit)
  wide.quotient_range(top.re, bottom, top_limit, bottom_limit)
  wide.quotient_range(top.im, bottom, top_limit, bottom_limit)
  prove if z_limit - w_limit <= 1019.1 { top_limit - bottom_limit + 2.01 <= 1024.5 }
  narrowed_range(
    ComplexOver(top.re.div(bottom), top.im.div(bottom)),
    top_limit - bottom_limit + 2.01,
  )
}
