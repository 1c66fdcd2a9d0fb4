import math { pi }
import ./helpers { c, edge_grid, inf, is_close, is_same, nan, samples }

test "known values at 1 + 2i" {
  z = c(1, 2)
  expect is_close(z.sin(), c(3.165778513216168, 1.9596010414216058))
  expect is_close(z.cos(), c(2.0327230070196656, -3.0518977991518))
  expect is_close(z.tan(), c(0.0338128260798967, 1.0147936161466335))
  expect is_close(z.sinh(), c(-0.4890562590412937, 1.4031192506220405))
  expect is_close(z.cosh(), c(-0.64214812471552, 1.0686074213827783))
  expect is_close(z.tanh(), c(1.16673625724092, -0.24345820118572525))
}

test "the functions agree with each other" (seed: u64) {
  for z in samples(seed, 6) {
    expect is_close(z.sin() / z.cos(), z.tan(), epsilons: 12)
    expect is_close(z.sinh() / z.cosh(), z.tanh(), epsilons: 12)
    if z.re > 0 { expect is_close(z.cosh() + z.sinh(), z.exp(), epsilons: 12) }
  }
}

test "on the real axis they're the real functions" {
  x = each(-3.0, -0.0, 0.5, 1e10)
  expect c(x, 0).sin() == c(x.sin(), 0) and c(x, 0).cos() == c(x.cos(), 0)
  expect c(x, 0).tan() == c(x.tan(), 0) and c(x, 0).tanh() == c(x.tanh(), 0)
  expect c(x, 0).sinh() == c(x.sinh(), 0) and c(x, 0).cosh() == c(x.cosh(), 0)
}

test "each is odd or even, down to the sign of zero" {
  z = each(edge_grid)
  if not z.is_finite() { return }
  expect is_same((-z).sin(), -z.sin()) and is_same((-z).sinh(), -z.sinh())
  expect is_same((-z).cos(), z.cos()) and is_same((-z).cosh(), z.cosh())
  expect is_same((-z).tan(), -z.tan()) and is_same((-z).tanh(), -z.tanh())
}

test "a large argument only overflows the parts that it has to" {
  expect c(710.7, pi / 4).cosh().is_finite() and c(pi / 4, -710.7).sin().is_finite()
  expect c(-1000, 1e-200).sinh().re == -inf and c(-1000, 1e-200).sinh().im.is_finite()
  expect is_same(c(1000, 1).tanh(), c(1, 0)) and is_same(c(2, -1e300).tan(), c(-0.0, -1))
}

test "infinite arguments" {
  expect is_same(c(-inf, 0).sinh(), c(-inf, 0)) and is_same(c(-inf, 0).cosh(), c(inf, -0.0))
  expect c(-inf, nan).tanh() == c(-1, 0) and c(inf, 1).sin().is_nan()
}
