import big
import complex { Complex }
import math { pi }
import ./helpers { c, edge_grid, edges, inf, is_same, largest, nan, samples, scaled, smallest }

fn is_kept(z: Complex, tolerance: F64, floor: F64 = 0) -> Bool {
  is_same(z.without_noise(tolerance, floor), z)
}

test "the noise from a right angle in radians is cleared, but only on request" {
  volts = Complex.from_polar(230.0, pi / 2)
  expect volts.without_noise(1e-12).rectangular_text(4, :j) == "0+230j"
  expect volts.rectangular_text(4, :j) == "1.408e-14+230j"
}

test "the tolerance is relative to the magnitude" {
  expect is_kept(c(3, -4), 1e-12) and is_kept(c(1e-20, 2e-20), 1e-12)
  expect is_kept(c(1000, 0.002), 1e-6)
  expect "{c(1000, 0.002).without_noise(1e-5)}" == "1000+0i"
}

test "both parts are judged against the number as it was given" {
  expect is_kept(c(3, 4), 0.5)
  expect "{c(3, 4).without_noise(0.7)}" == "0+4i"
  expect "{c(3, 4).without_noise(0.9)}" == "0+0i"
  expect "{c(4, 3).without_noise(0.9, floor: 3.5)}" == "0+0i"
}

test "a floor clears the parts that are below it" {
  expect is_same(c(3e-14, 3e-14).without_noise(1e-12), c(3e-14, 3e-14))
  expect c(3e-14, 3e-14).without_noise(1e-12, floor: 1e-9).polar_text(4, 1) == "0∠0°"
  expect "{c(0.5, 0.25).without_noise(0, floor: 0.5)}" == "0.5+0i"
  expect is_same(c(-0.5, (0.5).nextafter(0)).without_noise(0, floor: 0.5), c(-0.5, 0))
}

test "a limit that's zero, negative or NaN clears nothing, and the other still applies" {
  unused = each(0.0, -0.0, -1.0, -inf, nan)
  z = c(5, 1e-20)
  expect is_kept(z, unused) and is_kept(z, 0, unused)
  expect "{z.without_noise(unused, floor: 1e-9)}" == "5+0i"
  expect "{z.without_noise(1e-12, floor: unused)}" == "5+0i"
}

test "a number with an infinite or NaN part is unchanged" {
  z = each(c(inf, 1), c(1e-20, nan), c(1, -inf), c(nan, 1e-20), c(inf, nan))
  expect is_kept(z, 1e-12, 10) and is_kept(z, inf, inf)
}

test "noise is cleared in F32" {
  expect "{Complex<F32>(2e-5, 230).without_noise(1e-6)}" == "0+230i"
  expect "{Complex<F32>(0.7, 0.6).without_noise(0, floor: 0.7)}" == "0.7+0i"
}

test "a cleared part stays on its side of a cut" {
  expect "{c(-4, -1e-20).without_noise(1e-12).sqrt()}" == "0-2i"
  expect "{c(-4, 1e-20).without_noise(1e-12).sqrt()}" == "0+2i"
  expect c(-4, -1e-20).without_noise(0, floor: 1e-9).arg_degrees() == -180
  expect c(-1e-20, 2).without_noise(1e-12).atan().re == -pi / 2
  expect is_kept(c(-4, -0.0), 1e-12, 1e-9) and is_kept(c(-0.0, -0.0), 1e-12, 1e-9)
}

test "adding 0+0i shows a cleared result as zero, but can take it across a cut" {
  var balanced = c(0, 0)
  for angle in [0.0, 2 * pi / 3, 4 * pi / 3] { balanced += Complex.from_polar(230.0, angle) }

  for (noise, cleared, polar) in [
    (balanced, c(-0.0, 0), "0∠180°"),
    (c(-3e-14, -3e-14), c(-0.0, -0.0), "0∠-180°"),
  ] {
    quiet = noise.without_noise(1e-12, floor: 1e-9)
    expect is_same(quiet, cleared) and quiet.polar_text(4, 1) == polar
    expect (quiet + c(0, 0)).polar_text(4, 1) == "0∠0°"
  }

  below = c(-4, -1e-20).without_noise(1e-12)
  expect is_same(below, c(-4, -0.0)) and is_same(below.sqrt(), c(0, -2))
  expect is_same((below + c(0, 0)).sqrt(), c(0, 2))
}

test "nothing overflows or vanishes on the way to the comparison" {
  exponent = each(-1074, -600, 600, 1021)
  z = scaled(c(6, 7), exponent)
  expect is_kept(z, 0.65)
  expect is_same(z.without_noise(0.651), c(0, z.im)) and z.without_noise(0.76).is_zero()
}

test "the ends of the range, as parts and as tolerances" {
  expect is_kept(c(largest, largest), 0.7) and c(largest, -largest).without_noise(inf).is_zero()
  expect is_same(c(largest, smallest).without_noise(smallest), c(largest, 0))
  expect is_same(c(1.25, smallest).without_noise(smallest), c(1.25, 0))
  expect is_kept(c(0.75, smallest), smallest)
  expect "{Complex<F32>(3e38, 3e38).without_noise(1e-6)}" == "3e+38+3e+38i"
}

// Returns (x * 2^1074)^2, which is a whole number for any finite x.
fn exact_square(x: F64) -> big.Integer {
  (fraction, exponent) = x.abs().frexp()
  digits = big.Integer.from_float(fraction.ldexp(53)) else panic("x is finite")
  digits.shl(exponent + 1074).shr(53).pow(2)
}

// README.md's rule for one part, in exact arithmetic. It allows either answer if the size is
// within 4 epsilons of the tolerance times the magnitude, which is 2^-49 of its square.
fn is_allowed(given: F64, got: F64, z: Complex, tolerance: F64, floor: F64) -> Bool {
  (is_same_part, is_zero) = (got.bits() == given.bits(), got.bits() == (0.0).copysign(given).bits())
  if not z.is_finite() { return is_same_part }
  if given.abs() < floor or tolerance == inf { return is_zero }
  if tolerance.is_nan() or tolerance <= 0 { return is_same_part }

  limit = exact_square(tolerance).mul(exact_square(z.re).add(exact_square(z.im)))
  excess = exact_square(given).shl(2 * 1074).sub(limit)
  if excess.abs().shl(49).compare(limit) <= 0 { return is_same_part or is_zero }
  if excess.sign() < 0 { is_zero } else { is_same_part }
}

fn expect_the_rules<T: Float + Ordered>(z: Complex<T>, tolerance: T, floor: T) {
  quiet = z.without_noise(tolerance, floor)
  (given, got) = (z.to_f64(), quiet.to_f64())
  expect is_allowed(given.re, got.re, given, F64(tolerance), F64(floor))
  expect is_allowed(given.im, got.im, given, F64(tolerance), F64(floor))
  expect is_same(quiet.without_noise(tolerance, floor), quiet)
}

test "clearing matches an exact model on the edges" {
  floor = each(0.0, smallest, 1.0, inf, -2.0, nan)
  for z in edge_grid {
    for tolerance in edges {
      expect_the_rules(z, tolerance, floor)
      expect_the_rules(Complex<F32>.nearest(z), F32(tolerance), F32(floor))
    }
  }
}

// Tries limits at each part's own size, and just to either side of it.
fn expect_the_rules_near_limits<T: Float + Ordered>(z: Complex<T>) {
  for size in [F64(z.re.abs()), F64(z.im.abs())] {
    for nudge in [1 - 1e-7, 1 - 2e-15, 1, 1 + 2e-15, 1 + 1e-7] {
      expect_the_rules(z, T(size / z.to_f64().abs() * nudge), 0)
      expect_the_rules(z, T(1e-12), T(size * nudge))
    }
  }
}

test "clearing matches an exact model beside the tolerance and the floor" (seed: u64) {
  for z in samples(seed, 2) + samples(seed, 1074) { expect_the_rules_near_limits(z) }
  for z in samples(seed, 140) { expect_the_rules_near_limits(Complex<F32>.nearest(z)) }
}
