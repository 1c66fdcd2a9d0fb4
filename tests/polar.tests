import complex { Complex }
import math { pi }
import ./helpers {
  c, inf, is_close, is_close_in_f32, is_same, largest, nan, samples, scaled, smallest,
}

test "a magnitude doesn't overflow or vanish on the way" {
  exponent = each(-1074, -600, 0, 600, 1021)
  expect scaled(c(3, -4), exponent).abs() == (5.0).ldexp(exponent)
}

test "magnitudes at the ends of the range" {
  expect c(largest, 1).abs() == largest and c(largest, largest).abs() == inf
  expect c(0, -smallest).abs() == smallest and c(-0.0, -0.0).abs().bits() == 0
  expect c(nan, -inf).abs() == inf and c(nan, 1).abs().is_nan()
  expect Complex<F32>(3e30, 4e30).abs().is_near(5e30, 1e24)
}

test "the sign of zero picks the side of the angle's cut" {
  expect c(-1, 0).arg() == pi and c(-1, -0.0).arg() == -pi
  expect c(-0.0, 0).arg() == pi and c(0, -0.0).arg().bits() == (-0.0).bits()
  expect c(0, 2).to_polar() == (2.0, pi / 2) and c(inf, -inf).to_polar() == (inf, -pi / 4)
}

test "polar form converts back" (seed: u64) {
  for z in samples(seed, 960) {
    (magnitude, angle) = z.to_polar()
    expect magnitude >= 0 and angle.abs() <= pi
    expect is_close(Complex.from_polar(magnitude, angle), z)
  }
}

test "polar form converts back in F32" (seed: u64) {
  for sample in samples(seed, 90) {
    z = Complex<F32>.nearest(sample)
    (magnitude, angle) = z.to_polar()
    expect is_close_in_f32(Complex.from_polar(magnitude, angle), z, epsilons: 3)
  }
}

test "in F32, pi rounds up, so polar form and back crosses the cut" {
  (magnitude, angle) = Complex<F32>(-4, 0).to_polar()
  expect angle == 3.1415927 and F64(angle) > pi
  expect Complex.from_polar(magnitude, angle) == Complex<F32>(-4, -3.496911e-7)
}

test "polar form doesn't convert back if the magnitude is too large" {
  (magnitude, angle) = Complex<F32>(3e38, 3e38).to_polar()
  expect Complex.from_polar(magnitude, angle).is_infinite()
}

test "polar form takes any magnitude and angle" {
  expect is_close(Complex.from_polar(1.0, 1e22), c(0.523214785395139, -0.8522008497671888))
  expect is_same(Complex.from_polar(-2.0, 0), c(-2, -0.0))
  expect is_same(Complex.from_polar(inf, -0.0), c(inf, -0.0))
  expect is_same(Complex.from_polar(inf, 2), c(-inf, inf))
  expect is_same(Complex.from_polar(inf, nan), c(inf, nan))
  expect Complex.from_polar(0.0, inf).is_zero() and Complex.from_polar(1.0, inf).is_nan()
  expect Complex.from_polar(nan, 1).is_nan()
}
