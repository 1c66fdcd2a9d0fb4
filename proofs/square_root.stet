// The steps of the proofs about `sqrt`.

part of complex

proof fn sqrt_parts_fit(x: F64, y: F64) {
  spec larger = larger_part_of_sqrt(x, y)
  spec size = max(x, y)
  spec applies = assumed.hypot_is_bounded() and x >= 0 and y >= 0 and 0 < size < infinity

  claim if applies {
    0 < larger < infinity and 0 < 2 * larger < infinity and (y / (2 * larger)).is_finite()
  }

  if not applies { return }
  if size > 1e300 {
    scaled_sqrt_range(x, y, 0.5, 1e300, F64.max_value())
  } else if size < 1e-300 {
    scaled_sqrt_range(x, y, two_to_the_54, 5e-324, 1e-300)
  } else if size < 1 {
    scaled_sqrt_range(x, y, 1, 1e-300, 1)
  } else {
    scaled_sqrt_range(x, y, 1, 1, 1e300)
  }

  lemmas.product_range(larger, 1e-170, 1e170, 2)
  if size < 1 {
    lemmas.quotient_grows(y, 2 * larger, 1, 1e-170)
  } else {
    lemmas.product_range(larger, 0.5, 1e170, 2)
    lemmas.quotient_grows(y, 2 * larger, y, 1)
  }
}

spec fn scaled_sqrt(x: F64, y: F64, scale: F64) -> F64 {
  (a, b) = (x * (scale * scale), y * (scale * scale))
  ((a + a.hypot(b)) / 2).sqrt() / scale
}

proof fn scaled_sqrt_range(x: F64, y: F64, scale: F64, low: F64, high: F64) {
  require assumed.hypot_is_bounded(), x >= 0, y >= 0, 0 < low <= max(x, y) <= high < infinity
  require 0 < scale < infinity, 0 <= scale * scale < infinity

  spec least = low * (scale * scale)
  spec most = high * (scale * scale)

  require most + 2 * most < infinity

  claim (least / 2).sqrt() / scale
    <= scaled_sqrt(x, y, scale)
    <= ((most + 2 * most) / 2).sqrt() / scale

  spec (a, b) = (x * (scale * scale), y * (scale * scale))
  lemmas.product_range(x, 0, high, scale * scale)
  lemmas.product_range(y, 0, high, scale * scale)
  lemmas.product_range(max(x, y), low, high, scale * scale)
  prove 0 <= least <= max(a, b) <= most < infinity
  prove max(a, b) <= a.hypot(b) <= 2 * max(a, b)
  lemmas.product_grows(2, max(a, b), 2, most)
  lemmas.sum_grows(a, a.hypot(b), most, 2 * most)
  lemmas.quotient_range(a + a.hypot(b), least, most + 2 * most, 2)
  lemmas.root_grows(least / 2, (a + a.hypot(b)) / 2)
  lemmas.root_grows((a + a.hypot(b)) / 2, (most + 2 * most) / 2)
  lemmas.quotient_range(
    ((a + a.hypot(b)) / 2).sqrt(),
    (least / 2).sqrt(),
    ((most + 2 * most) / 2).sqrt(),
    scale,
  )
}

spec fn squares_to(root: Complex, z: Complex, tolerance: F64) -> Bool {
  (root.re * root.re - root.im * root.im - z.re).abs() <= tolerance
    and (root.re * root.im + root.im * root.re - z.im).abs() <= tolerance
}

internal proof fn square_is_near(z: Complex) {
  spec size = max(z.re.abs(), z.im.abs())
  spec square = z.sqrt() * z.sqrt()

  require assumed.hypot_is_bounded(), assumed.hypot_is_accurate(), assumed.ldexp_scales()
  require 1e-18 <= size <= 1e18

  claim (square.re - z.re).abs() <= 1e-13 * size and (square.im - z.im).abs() <= 1e-13 * size

  spec upper = Complex(z.re, z.im.abs())
  spec root = upper_sqrt(upper)
  sqrt_parts_are_accurate(z.re.abs(), z.im.abs())
  prove squares_to(root, upper, 9.5e-14 * size)
  prove identical(z, if has_minus_sign(z.im) { upper.conj() } else { upper })
  mirrored_square(root, upper, size)
  sqrt_parts_are_ordinary(z.re.abs(), z.im.abs())
  prove is_ordinary(root)
  actual_square(z.sqrt(), z, size)
}

proof fn mirrored_square(root: Complex, z: Complex, size: F64) {
  require squares_to(root, z, 9.5e-14 * size), 0 <= z.im <= size, 1e-18 <= size <= 1e18

  claim squares_to(root, z, 9.8e-14 * size) and squares_to(root.conj(), z.conj(), 9.8e-14 * size)

  spec (a, b) = (root.re, root.im)
  prove 9.5e-14 * size <= 9.8e-14 * size
  prove identical((-b) * (-b), b * b)
  prove identical(a * (-b), -(a * b)) and identical((-b) * a, -(a * b)) and identical(b * a, a * b)
  mirrored_sum(a * b, z.im, size)
}

proof fn mirrored_sum(half: F64, y: F64, size: F64) {
  require (half + half - y).abs() <= 9.5e-14 * size, 0 <= y <= size, 1e-18 <= size <= 1e18

  claim (-half + -half - -y).abs() <= 9.8e-14 * size

  prove (half + half - y).abs() <= 1e6
  prove half.is_finite()

  if half > 1e19 { lemmas.sum_grows(1e19, 1e19, half, half) }
  if half < -1e19 { lemmas.sum_grows(half, half, -1e19, -1e19) }
  prove -1e19 <= half <= 1e19
  prove half.abs() <= size
}

spec fn is_ordinary(root: Complex) -> Bool {
  root.re.abs() <= 1e29
    and root.im.abs() <= 1e29
    and (root.re.abs() >= 1e-10 or root.im.abs() >= 1e-10)
}

proof fn sqrt_parts_are_ordinary(x: F64, y: F64) {
  spec larger = larger_part_of_sqrt(x, y)

  require assumed.hypot_is_bounded(), x >= 0, y >= 0, 1e-18 <= max(x, y) <= 1e18

  claim 1e-10 <= larger <= 1e10 and (y / (2 * larger)).abs() <= 1e28

  spec length = x.hypot(y)
  prove 1e-18 <= length <= 2e18
  prove identical(larger, scaled_sqrt(x, y, 1))
  unscaled(x, y)
  prove 1e-10 <= ((x + length) / 2).sqrt() <= 1e10
}

// `*` is the plain formula, except that it works out a tiny imaginary part again.
proof fn actual_square(root: Complex, z: Complex, size: F64) {
  spec (plain, square) = (plain_product(root, root), root * root)

  require assumed.ldexp_scales(), is_ordinary(root), squares_to(root, z, 9.8e-14 * size)
  require z.re.abs() <= size, z.im.abs() <= size, 1e-18 <= size <= 1e18

  claim (square.re - z.re).abs() <= 1e-13 * size and (square.im - z.im).abs() <= 1e-13 * size

  prove plain.is_finite()
  prove 9.8e-14 * size <= 1e-13 * size
  if is_moderate(root) { return }
  prove root.re.abs() < 1e-150 or root.im.abs() < 1e-150
  prove not is_tiny(plain.re)
  if not is_tiny(plain.im) { return }
  thin_square(root)
  both_are_near(plain.im, wide_product(root, root).im, z.im, size)
}

proof fn both_are_near(plain: F64, wide: F64, y: F64, size: F64) {
  require plain.abs() <= 1e-90, wide.abs() <= 1e-90, y.abs() <= size, 1e-18 <= size <= 1e18
  require (plain - y).abs() <= 9.8e-14 * size

  claim (wide - y).abs() <= 1e-13 * size
}

proof fn thin_square(root: Complex) {
  require assumed.ldexp_scales(),
    is_ordinary(root),
    root.re.abs() < 1e-150 or root.im.abs() < 1e-150

  claim wide_product(root, root).im.abs() <= 1e-90

  spec (a, b) = (Wide(root.re), Wide(root.im))
  spec (a_limit, b_limit) = if root.re.abs() < 1e-150 { (-490.0, 100.0) } else { (100.0, -490.0) }
  wide.small_range(root.re)
  wide.small_range(root.im)
  wide.product_range(a, b, a_limit, b_limit)
  wide.product_range(b, a, b_limit, a_limit)
  wide.sum_range(a.mul(b), b.mul(a), -389)
  wide.to_f64_range(a.mul(b).add(b.mul(a)))
}

proof fn sqrt_parts_are_accurate(x: F64, y: F64) {
  spec larger = larger_part_of_sqrt(x, y)
  spec smaller = y / (2 * larger)
  spec size = max(x, y)
  spec applies = assumed.hypot_is_bounded()
    and assumed.hypot_is_accurate()
    and x >= 0
    and y >= 0
    and 1e-18 <= size <= 1e18

  claim if applies {
    squares_to(Complex(larger, smaller), Complex(x, y), 9.5e-14 * size)
      and squares_to(Complex(smaller, larger), Complex(-x, y), 9.5e-14 * size)
  }

  if not applies { return }
  spec length = x.hypot(y)
  prove size <= length <= 2 * size
  prove (length * length - (x * x + y * y)).abs() <= 1e-15 * (length * length)
  prove identical(larger, scaled_sqrt(x, y, 1))
  unscaled(x, y)
  half_angle_formula(x, y, length, larger, smaller, 9.5e-14 * size)
}

proof fn unscaled(x: F64, y: F64) {
  claim identical(scaled_sqrt(x, y, 1), ((x + x.hypot(y)) / 2).sqrt())

  one_changes_nothing(x)
  one_changes_nothing(y)
}

proof fn one_changes_nothing(x: F64) { claim identical(x * 1, x) and identical(x / 1, x) }

// The prover can't cancel a factor from both sides of an error bound. So this divides everything by
// the length or its root, and argues about numbers near 1.
proof fn half_angle_formula(
  x: F64,
  y: F64,
  length: F64,
  larger: F64,
  smaller: F64,
  tolerance: F64,
) {
  require tolerance >= 4.5e-14 * length, 0 <= x <= length, 0 <= y <= length, 1e-18 <= length <= 2e18
  require (length * length - (x * x + y * y)).abs() <= 1e-15 * (length * length)
  require larger == ((x + length) / 2).sqrt(), smaller == y / (2 * larger)

  claim squares_to(Complex(larger, smaller), Complex(x, y), tolerance)
  claim squares_to(Complex(smaller, larger), Complex(-x, y), tolerance)

  spec (cos, sin) = (x / length, y / length)
  spec (half_cos, half_sin) = (larger / length.sqrt(), smaller / length.sqrt())
  prove 0 <= cos <= 1 and 0 <= sin <= 1
  prove (cos * cos + sin * sin - 1).abs() <= 4e-15
  prove (2 * half_cos * half_cos - (cos + 1)).abs() <= 4e-15
  prove (2 * half_cos * half_sin - sin).abs() <= 4e-15
  prove 0 <= half_cos <= 1e20 and 0 <= half_sin <= 1e40
  half_angle_on_circle(cos, sin, half_cos, half_sin)
  prove 0 <= larger <= 1e10
  prove 0 <= smaller <= 1e10
  square_of_ratio(larger, length)
  square_of_ratio(smaller, length)
  times_length(larger * larger, smaller * smaller, x, length)
  prove (larger * smaller + smaller * larger - y).abs() <= 4e-14 * length
  prove 4e-14 * length <= tolerance
  prove smaller * smaller - larger * larger - (-x) == smaller * smaller - larger * larger + x
}

proof fn half_angle_on_circle(cos: F64, sin: F64, half_cos: F64, half_sin: F64) {
  require 0 <= cos <= 1, 0 <= sin <= 1, 0 <= half_cos <= 1e20, 0 <= half_sin <= 1e40
  require (cos * cos + sin * sin - 1).abs() <= 4e-15
  require (2 * half_cos * half_cos - (cos + 1)).abs() <= 4e-15
  require (2 * half_cos * half_sin - sin).abs() <= 4e-15

  claim half_cos <= 1.1 and half_sin <= 1
  claim (half_cos * half_cos - half_sin * half_sin - cos).abs() <= 2.4e-14

  spec (a, b) = (2 * half_cos * half_cos, 2 * half_sin * half_sin)
  prove (a * b - sin * sin).abs() <= 1.2e-14

  // a is 1 + cos and sin^2 is 1 - cos^2, so dividing by a leaves b = 1 - cos.
  prove ((cos + 1) * b - (1 - cos * cos)).abs() <= 2.8e-14
  prove (b - (1 - cos)).abs() <= 3.5e-14
}

proof fn square_of_ratio(part: F64, length: F64) {
  spec ratio = part / length.sqrt()

  require 0 <= part <= 1e10, 1e-18 <= length <= 2e18, ratio <= 1.1

  claim (ratio * ratio - part * part / length).abs() <= 2e-15
}

proof fn times_length(a: F64, b: F64, x: F64, length: F64) {
  require 0 <= a <= 1e21, 0 <= b <= 1e21, 0 <= x <= length, 1e-18 <= length <= 2e18
  require a / length <= 1.3,
    b / length <= 1.3,
    (a / length - b / length - x / length).abs() <= 3e-14

  claim (a - b - x).abs() <= 4e-14 * length and (b - a + x).abs() <= 4e-14 * length
}
