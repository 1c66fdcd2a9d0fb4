import math { pi }
import ./helpers { acosh_2, c, edge_grid, inf, is_close, is_same, largest, nan, samples }

const atanh_half = 0.5493061443340549

test "each function undoes its inverse" (seed: u64) {
  for z in samples(seed, 1) {
    expect is_close(z.asin().sin(), z, epsilons: 16) and is_close(z.asinh().sinh(), z, epsilons: 16)
    expect is_close(z.atan().tan(), z, epsilons: 16) and is_close(z.atanh().tanh(), z, epsilons: 16)

    // Near 0 these inverses are near pi/2, so their error isn't relative to z.
    expect (z.acos().cos() - z).abs() < 1e-14 and (z.acosh().cosh() - z).abs() < 1e-14
  }
}

test "each result is in its principal range" (seed: u64) {
  on_edges = edge_grid.filter(z => z.is_finite())
  for z in on_edges + samples(seed, 3) + samples(seed, 1020) {
    expect z.asin().re.abs() <= pi / 2 and z.asinh().im.abs() <= pi / 2
    expect z.atan().re.abs() <= pi / 2 and z.atanh().im.abs() <= pi / 2
    expect 0 <= z.acos().re <= pi and z.acosh().re >= 0 and z.acosh().im.abs() <= pi
  }
}

test "the sign of zero picks the side of each cut on the real axis" {
  side = each(1.0, -1.0)
  (right, left) = (c(2, side * 0), c(-2, side * 0))
  expect is_close(right.asin(), c(pi / 2, side * acosh_2))
  expect is_close(left.asin(), c(-pi / 2, side * acosh_2))
  expect is_close(right.acos(), c(0, -side * acosh_2))
  expect is_close(left.acos(), c(pi, -side * acosh_2))
  expect is_close(left.acosh(), c(acosh_2, side * pi))
  expect is_close(c(0.5, side * 0).acosh(), c(0, side * pi / 3))
  expect is_close(right.atanh(), c(atanh_half, side * pi / 2))
  expect is_close(left.atanh(), c(-atanh_half, side * pi / 2))
}

test "the sign of zero picks the side of each cut on the imaginary axis" {
  side = each(1.0, -1.0)
  (top, bottom) = (c(side * 0, 2), c(side * 0, -2))
  expect is_close(top.asinh(), c(side * acosh_2, pi / 2))
  expect is_close(bottom.asinh(), c(side * acosh_2, -pi / 2))
  expect is_close(top.atan(), c(side * pi / 2, atanh_half))
  expect is_close(bottom.atan(), c(side * pi / 2, -atanh_half))
}

test "branch points" {
  expect is_same(c(1, 0).asin(), c(pi / 2, 0)) and is_same(c(1, 0).acosh(), c(0, 0))
  expect is_same(c(-1, 0).atanh(), c(-inf, 0)) and is_same(c(0, 1).atan(), c(0, inf))
  expect is_close(c(1, 1e-300).atanh(), c(345.73433753938684, pi / 4))
}

test "the largest and smallest arguments keep their digits" {
  expect is_close(c(largest, largest).asinh(), c(710.8224336642239, pi / 4))
  expect c(1e300, 1e300).atanh().re.is_near(5e-301, 1e-315)

  tiny = c(1e-300, -3e-300)
  expect is_close(tiny.asin(), tiny) and is_close(tiny.atan(), tiny)
}

test "infinite and NaN arguments" {
  expect is_same(c(-inf, 1).acos(), c(pi, -inf)) and is_same(c(inf, 1).atanh(), c(0, pi / 2))
  expect is_same(c(inf, nan).atanh(), c(0, nan)) and c(1e200, nan).atanh().re.is_nan()
}
