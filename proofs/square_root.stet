// The steps of the proofs about `sqrt`.

part of complex

proof fn sqrt_parts_fit(x: F64, y: F64) {
  spec larger = larger_part_of_sqrt(x, y)
  spec size = max(x, y)
  spec applies = assumed.hypot_is_bounded() and x >= 0 and y >= 0 and 0 < size < infinity

  claim if applies {
    0 < larger < infinity and 0 < 2 * larger < infinity and (y / (2 * larger)).is_finite()
  }

  if not applies { return }
  if size > 1e300 {
    scaled_sqrt_range(x, y, 0.5, 1e300, F64.max_value())
  } else if size < 1e-300 {
    scaled_sqrt_range(x, y, two_to_the_54, 5e-324, 1e-300)
  } else if size < 1 {
    scaled_sqrt_range(x, y, 1, 1e-300, 1)
  } else {
    scaled_sqrt_range(x, y, 1, 1, 1e300)
  }

  lemmas.product_range(larger, 1e-170, 1e170, 2)
  if size < 1 {
    lemmas.quotient_grows(y, 2 * larger, 1, 1e-170)
  } else {
    lemmas.product_range(larger, 0.5, 1e170, 2)
    lemmas.quotient_grows(y, 2 * larger, y, 1)
  }
}

spec fn scaled_sqrt(x: F64, y: F64, scale: F64) -> F64 {
  (a, b) = (x * (scale * scale), y * (scale * scale))
  ((a + a.hypot(b)) / 2).sqrt() / scale
}

proof fn scaled_sqrt_range(x: F64, y: F64, scale: F64, low: F64, high: F64) {
  require assumed.hypot_is_bounded(), x >= 0, y >= 0, 0 < low <= max(x, y) <= high < infinity
  require 0 < scale < infinity, 0 <= scale * scale < infinity

  spec least = low * (scale * scale)
  spec most = high * (scale * scale)

  require most + 2 * most < infinity

  claim (least / 2).sqrt() / scale
    <= scaled_sqrt(x, y, scale)
    <= ((most + 2 * most) / 2).sqrt() / scale

  spec (a, b) = (x * (scale * scale), y * (scale * scale))
  lemmas.product_range(x, 0, high, scale * scale)
  lemmas.product_range(y, 0, high, scale * scale)
  lemmas.product_range(max(x, y), low, high, scale * scale)
  prove 0 <= least <= max(a, b) <= most < infinity
  prove max(a, b) <= a.hypot(b) <= 2 * max(a, b)
  lemmas.product_grows(2, max(a, b), 2, most)
  lemmas.sum_grows(a, a.hypot(b), most, 2 * most)
  lemmas.quotient_range(a + a.hypot(b), least, most + 2 * most, 2)
  lemmas.root_grows(least / 2, (a + a.hypot(b)) / 2)
  lemmas.root_grows((a + a.hypot(b)) / 2, (most + 2 * most) / 2)
  lemmas.quotient_range(
    ((a + a.hypot(b)) / 2).sqrt(),
    (least / 2).sqrt(),
    ((most + 2 * most) / 2).sqrt(),
    scale,
  )
}
