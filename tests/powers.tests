import complex { Complex, i }
import math { pi }
import ./helpers { c, edge_grid, inf, is_close, is_same, largest, nan, samples, scaled, smallest }

test "whole powers of small whole parts are exact" {
  z = c(1, 2)
  expect z.powi(5) == c(41, -38) and z.powf(5) == c(41, -38) and z.pow(c(5, 0)) == c(41, -38)
  expect c(10, 0).powi(-2) == c(0.01, 0) and c(1, 1).powi(200) == c((1.0).ldexp(100), 0)
  expect Complex<F32>(1, 2).powi(5) == Complex<F32>(41, -38)
}

test "a whole power is a repeated product" (seed: u64) {
  for z in samples(seed, 10) {
    var product = c(1, 0)
    for n in 1..20 {
      product = product * z
      expect is_close(z.powi(n), product, F64(2 * n)) and is_close(z.powi(-n), 1 / product, 40)
    }
  }
}

test "a whole power can have any exponent" {
  (most, least) = (Int.max_value(), Int.min_value())
  expect i.powi(most) == -i and i.powi(least) == c(1, 0) and c(-inf, 0).powi(most) == c(-inf, 0)
  expect c(1, 1).powi(most) == c(inf, -inf) and c(largest, 3).powi(least).is_zero()
}

test "a power only overflows or vanishes when it has to" {
  expect scaled(c(1, 1), 530).powi(-2) == scaled(c(0, -1), -1061)
  expect c(1e200, 1e200).powi(4) == c(-inf, 0) and c(1e-200, 0).powi(-2) == c(inf, 0)
  for z in [c(largest, largest), c(smallest, smallest)] {
    expect is_close(z.powf(0.5), z.sqrt(), epsilons: 400)
  }
}

test "a whole power's smaller part doesn't vanish on the way" {
  // The square's imaginary part underflows, though that of its reciprocal fits.
  expect c((1.0).ldexp(-200), (1.0).ldexp(-900)).powi(-2) == c((1.0).ldexp(400), (-1.0).ldexp(-299))
}

test "principal values" {
  expect is_close(i.pow(i), c((-pi / 2).exp(), 0))
  expect is_close(c(-8, 0).powf(1.0 / 3), c(1, (3.0).sqrt()))
  expect is_close(c(1, 2).pow(c(3, 4)), c(0.129009594074467, 0.03392409290517013), epsilons: 16)
  expect c(4, 0).powf(1.5) == c(8, 0) and c(-1, 0).powf(1001) == c(-1, 0)
}

test "the sign of zero picks the side of a power's cut" {
  side = each(1.0, -1.0)
  expect c(-4, side * 0).powf(0.5) == c(0, side * 2)
    and c(-4, side * 0).powf(1.5) == c(0, side * -8)
  expect is_close(c(-1, side * 0).pow(i), c((-side * pi).exp(), 0))
}

test "a real power beside an axis keeps its smaller part, and so its side of a cut" {
  expect c(-1e-20, 1).powf(66).arg() == -pi
  expect c(-1, 1e-20).powf(0.5).re.is_near(5e-21, 1e-35)
}

test "a large power of a number near 1 keeps its digits" {
  expect is_close(c(1, 1e-12).powf(1e12), c(0, 1).exp() * (5e-13).exp())
}

test "anything to the power 0 is 1" {
  z = each(edge_grid)
  expect z.powi(0) == c(1, 0) and z.powf(-0.0) == c(1, 0) and z.pow(c(0, 0)) == c(1, 0)
}

test "zero to a power goes by the exponent's real part" {
  zero = c(each(0.0, -0.0), each(0.0, -0.0))
  (size, im) = (each(smallest, 0.5, 3.0, largest, inf), each(0.0, 1.0, -largest))
  expect zero.pow(c(size, im)).is_zero() and zero.pow(c(-size, im)).is_infinite()
  expect zero.pow(c(0, size)).is_nan()
}

test "infinity to a power is the other way around" {
  infinite = each(c(inf, 0), c(-inf, 1), c(inf, inf), c(nan, inf))
  (size, im) = (each(0.5, 1.0, 3.0), each(0.0, 1.0))
  expect infinite.pow(c(size, im)).is_infinite() and infinite.pow(c(-size, im)).is_zero()
  expect infinite.pow(i).is_nan()
}

test "a power whose angle overflows has no direction" {
  z = c(10, 0)
  expect z.pow(c(0, 1e308)).is_nan()
  expect is_same(z.pow(c(1e308, 1e308)), c(inf, nan))
  expect z.pow(c(-1e308, 1e308)).is_zero()
}

test "infinite and NaN exponents" {
  expect c(0.3, 0.4).powf(inf).is_zero() and c(3, 4).powf(inf).is_infinite()
  expect is_same(c(2, 0).powf(inf), c(inf, 0)) and c(1, 0).powf(inf) == c(1, 0)
  expect i.powf(inf).is_nan() and c(1, 0).powf(nan).is_nan() and c(2, 0).pow(c(1, nan)).is_nan()
  expect c(nan, 0).powi(2).is_nan() and c(nan, 0).powf(0.5).is_nan()
}
