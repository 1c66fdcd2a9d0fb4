// The steps of the proofs about clearing noise.

part of complex

spec fn are_sizes(a: F64, b: F64) -> Bool { a >= 0 and b >= 0 and a.is_finite() and b.is_finite() }

// A tolerance above 1 clears everything, and no other clears a part that's alone. So a part that
// outlasts one clearing outlasts the next.
spec fn is_sound_verdict(size: F64, other_size: F64, tolerance: F64, is_cleared: Bool) -> Bool {
  if not is_cleared { return size == 0 or not (tolerance > 1) }
  tolerance > 0
    and if size >= other_size { tolerance > 0.7 }
    and if other_size == 0 { tolerance > 1 }
}

proof fn ratios_are_bounded(size: F64, other_size: F64, tolerance: F64) {
  spec larger = max(size, other_size)
  spec slope = min(size, other_size) / larger
  spec stretch = (1 + slope * slope).sqrt()

  claim if are_sizes(size, other_size) and size > 0 {
    size / larger <= 1
      and if size >= other_size { size / larger == 1 }
      and if tolerance > 1 { tolerance * stretch > 1 }
      and if 0 < tolerance <= 0.7 { tolerance * stretch <= 1 and size / tolerance >= size }
      and if other_size == 0 and tolerance > 0 { tolerance * stretch == tolerance }
  }

  if not are_sizes(size, other_size) or size == 0 { return }
  prove larger / larger == 1
  lemmas.quotient_grows(size, larger, larger, larger)
  lemmas.quotient_grows(min(size, other_size), larger, larger, larger)
  prove 0 <= slope <= 1
  prove 1 <= 1 + slope * slope <= 2
  prove 1 <= stretch <= 1.42
  prove if other_size == 0 { slope == 0 and stretch == 1 }
  if 0 < tolerance <= 0.7 { lemmas.quotient_grows(size, 1, size, tolerance) }
}

internal proof fn sizes_and_zeros_mirror<T: Float + Ordered>(x: T) {
  claim identical((-x).abs(), x.abs())
  claim if x.is_finite() { identical(-x * 0, -(x * 0)) }
}

internal proof fn clearing_settles<T: Float + Ordered>(z: Complex<T>, tolerance: T, floor: T) {
  spec quiet = z.without_noise(tolerance, floor)

  claim identical(quiet.without_noise(tolerance, floor), quiet)

  if not z.is_finite() { return }
  prove identical(quiet.re, z.re) or quiet.re == 0
  prove if quiet.re == 0 { identical(quiet.re * 0, quiet.re) }
  prove if quiet.im == 0 { identical(quiet.im * 0, quiet.im) }
}

internal proof fn part_follows_tolerance(value: F64, other: F64, tolerance: F64) {
  spec limit = tolerance * (value * value + other * other).sqrt()

  require value.abs() <= 1e18, other.abs() <= 1e18, max(value.abs(), other.abs()) >= 1e-18
  require 1e-18 <= tolerance <= 1

  claim if cleared(value, other, tolerance, 0) == 0 {
    value.abs() <= 1.00000000000001 * limit
  } else {
    value.abs() >= 0.99999999999999 * limit
  }

  verdict_is_near(value.abs(), other.abs(), tolerance)
  square_ignores_sign(value)
}

proof fn square_ignores_sign(x: F64) {
  require x.is_finite()

  claim identical(x.abs() * x.abs(), x * x)

  prove identical(x * x, (-x) * (-x))
}

proof fn verdict_is_near(size: F64, other_size: F64, tolerance: F64) {
  spec magnitude = (size * size + other_size * other_size).sqrt()

  require 0 <= size <= 1e18, 0 <= other_size <= 1e18, max(size, other_size) >= 1e-18
  require 1e-18 <= tolerance <= 1

  claim if is_negligible(size, other_size, tolerance) or size == 0 {
    size <= 1.00000000000001 * (tolerance * magnitude)
  } else {
    size >= 0.99999999999999 * (tolerance * magnitude)
  }

  spec (larger, smaller) = (max(size, other_size), min(size, other_size))
  spec stretch = (1 + (smaller / larger) * (smaller / larger)).sqrt()
  stretch_gives_magnitude(larger, smaller)
  prove magnitude == (larger * larger + smaller * smaller).sqrt()
  units_cancel(size, larger, stretch, magnitude, tolerance)
}

proof fn stretch_gives_magnitude(larger: F64, smaller: F64) {
  spec slope = smaller / larger
  spec stretch = (1 + slope * slope).sqrt()
  spec magnitude = (larger * larger + smaller * smaller).sqrt()

  require 0 <= smaller <= larger, 1e-18 <= larger <= 1e18

  claim 1 <= stretch <= 2
    and (magnitude / larger - stretch).abs() <= 3e-15
    and 1e-19 <= magnitude <= 2e18

  prove 0 <= slope <= 1.01
  prove 0.9 <= magnitude / larger <= 1.5
}

proof fn units_cancel(size: F64, larger: F64, stretch: F64, magnitude: F64, tolerance: F64) {
  require 0 <= size <= larger, 1e-18 <= larger <= 1e18, 1 <= stretch <= 2, 1e-18 <= tolerance <= 1
  require 1e-19 <= magnitude <= 2e18, (magnitude / larger - stretch).abs() <= 3e-15

  claim if size / larger < tolerance * stretch {
    size <= 1.00000000000001 * (tolerance * magnitude)
  }

  claim if size / larger >= tolerance * stretch {
    size >= 0.99999999999999 * (tolerance * magnitude)
  }
}
