import complex { Complex }
import math
import ./helpers { c, inf, is_close, is_same, largest, nan, samples, scaled }

test "the square of a square root is the original" (seed: u64) {
  for z in samples(seed, 960) {
    root = z.sqrt()
    expect root.re >= 0 and is_close(root * root, z)
  }
}

test "the square of a square root is the original in F32" (seed: u64) {
  for sample in samples(seed, 90) {
    z = Complex<F32>.nearest(sample)
    expect (z.sqrt() * z.sqrt() - z).abs() <= 3 * F32.epsilon() * z.abs()
  }
}

test "a perfect square has an exact root at any scale" {
  exponent = each(-537, -500, 0, 499, 510)
  expect scaled(c(3, 4), 2 * exponent).sqrt() == scaled(c(2, 1), exponent)
  expect scaled(c(-3, -4), 2 * exponent).sqrt() == scaled(c(1, -2), exponent)
}

test "the sign of zero picks the side of the square root's cut" {
  expect is_same(c(-4, 0).sqrt(), c(0, 2)) and is_same(c(-4, -0.0).sqrt(), c(0, -2))
  expect is_same(c(4, -0.0).sqrt(), c(2, -0.0)) and is_same(c(-0.0, -0.0).sqrt(), c(0, -0.0))
}

test "square roots at and beyond the end of the range" {
  expect is_close(c(largest, largest).sqrt(), c(1, 1).sqrt() * largest.sqrt())
  expect is_same(c(-inf, 1).sqrt(), c(0, inf)) and is_same(c(inf, -1).sqrt(), c(inf, -0.0))
  expect is_same(c(nan, inf).sqrt(), c(inf, inf)) and c(1, nan).sqrt().is_nan()
}

fn quadratic_root<T: Float>(b: T, constant: T) -> T { ((b * b - 4 * constant).sqrt() - b) / 2 }

test "code that's written for any Float takes a Complex" {
  expect quadratic_root(c(2, 0), c(5, 0)) == c(-1, 2)

  // The square of -2 + 0i is 4 - 0i, so this discriminant is below the cut.
  expect quadratic_root(c(-2, 0), c(5, 0)) == c(1, -2)
  expect math.sum([c(1, 2), c(3, 4)]) == c(4, 6)
}
