// The steps of the proofs that a product or a quotient doesn't overflow on the way.

part of complex

spec fn is_part_under(x: F64, limit: F64) -> Bool { x == 0 or F64(x.frexp().1) <= limit }

spec fn are_parts_under(z: Complex, limit: F64) -> Bool {
  is_part_under(z.re, limit) and is_part_under(z.im, limit)
}

spec fn has_no_nan(z: Complex) -> Bool { not z.re.is_nan() and not z.im.is_nan() }

spec fn is_sound(z: ComplexOver<Wide>, range: F64) -> Bool {
  z.re.is_sound(range) and z.im.is_sound(range)
}

spec fn is_under(z: ComplexOver<Wide>, limit: F64) -> Bool {
  z.re.is_under(limit) and z.im.is_under(limit)
}

internal proof fn product_fits(z: Complex, w: Complex, z_limit: F64, w_limit: F64) {
  require assumed.ldexp_scales(), z.is_finite(), w.is_finite()
  require z_limit.abs() <= 1101, w_limit.abs() <= 1101

  claim has_no_nan(z * w)
  claim if are_parts_under(z, z_limit)
      and are_parts_under(w, w_limit)
      and z_limit + w_limit <= 1022.1 {
    (z * w).is_finite()
  }

  spec wide_product = to_wide(z).mul(to_wide(w))
  widened_range(z, z_limit)
  widened_range(w, w_limit)
  wide_product_range(to_wide(z), to_wide(w), z_limit, w_limit)
  narrowed_range(wide_product, z_limit + w_limit + 2.1)
}

proof fn widened_range(z: Complex, limit: F64) {
  require z.is_finite()

  claim is_sound(to_wide(z), 1101) and if are_parts_under(z, limit) { is_under(to_wide(z), limit) }

  wide.new_range(z.re)
  wide.new_range(z.im)
}

proof fn narrowed_range(z: ComplexOver<Wide>, limit: F64) {
  require assumed.ldexp_scales(), is_sound(z, 8200)

  claim has_no_nan(from_wide(z))
  claim if is_under(z, limit) and limit <= 1024.5 { from_wide(z).is_finite() }

  wide.to_f64_range(z.re)
  wide.to_f64_range(z.im)
}

proof fn wide_product_range(
  z: ComplexOver<Wide>,
  w: ComplexOver<Wide>,
  z_limit: F64,
  w_limit: F64,
) {
  require assumed.ldexp_scales(), is_sound(z, 1101), is_sound(w, 1101)
  require z_limit.abs() <= 1101, w_limit.abs() <= 1101

  claim is_sound(z.mul(w), 3500)
  claim if is_under(z, z_limit) and is_under(w, w_limit) {
    is_under(z.mul(w), z_limit + w_limit + 2.1)
  }

  spec limit = z_limit + w_limit + 0.01
  wide.product_range(z.re, w.re, z_limit, w_limit)
  wide.product_range(z.im, w.im, z_limit, w_limit)
  wide.product_range(z.re, w.im, z_limit, w_limit)
  wide.product_range(z.im, w.re, z_limit, w_limit)
  wide.negation_range(z.im.mul(w.im), 2300, limit)
  wide.sum_range(z.re.mul(w.re), z.im.mul(w.im).neg(), limit)
  wide.sum_range(z.re.mul(w.im), z.im.mul(w.re), limit)
  prove limit + 2.01 <= z_limit + w_limit + 2.1
}
