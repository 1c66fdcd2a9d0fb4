import complex { Complex }
import math { pi }
import ./helpers {
  acosh_2, c, edge_grid, edges, inf, is_close, is_close_in_f32, is_same, samples, scaled,
}

test "a formula with a real number stays on the side of the cut that its zero picks" {
  side = each(1.0, -1.0)
  z = c(5, side * 0)
  expect is_same((1 - z).sqrt(), c(0, -side * 2))
  expect is_same((z - 9).sqrt(), c(0, side * 2))
  expect is_same((-9 + z).sqrt(), c(0, side * 2)) and is_same((z + -9).sqrt(), c(0, side * 2))
  expect is_same((-5 * z).sqrt(), c(0, -side * 5)) and is_same((z * -5).sqrt(), c(0, -side * 5))
  expect is_same((z / -5).ln(), c(0, -side * pi))
  expect is_same((-20 * z.reciprocal()).sqrt(), c(0, side * 2))
  expect is_close((10 * z.reciprocal()).asin(), c(pi / 2, -side * acosh_2))
}

test "so does one in F32" {
  side: F32 = each(1, -1)
  z = Complex<F32>(5, side * 0)
  expect (1 - z).sqrt() == Complex<F32>(0, -side * 2)
  expect (z - 9).sqrt() == Complex<F32>(0, side * 2)
}

test "a real operand works on each part alone" {
  for x in edges {
    for z in edge_grid {
      (re, im) = (z.re, z.im)
      expect is_same(x + z, c(x + re, im)) and is_same(z + x, c(re + x, im))
      expect is_same(x - z, c(x - re, -im)) and is_same(z - x, c(re - x, im))
      expect is_same(x * z, c(x * re, x * im)) and is_same(z * x, c(re * x, im * x))
      expect is_same(z / x, c(re / x, im / x)) and is_same(x / z, c(x, 0) / z)
      expect is_same(z.conj() / x, (z / x).conj())
    }
  }
}

test "a real number over a complex one is a multiple of its reciprocal" (seed: u64) {
  drawn = samples(seed, 450)
  for at, z in drawn {
    x = drawn[(at + 1) % drawn.size].re
    expect is_close(x / z, x * z.reciprocal())
  }
}

test "a real number over a complex one doesn't overflow or vanish on the way" {
  exponent = each(-1074, -600, 600, 1019)
  expect (25.0).ldexp(exponent) / scaled(c(3, 4), exponent) == c(3, -4)
  expect (inf / c(3, 4)).is_infinite() and (1 / c(inf, 4)).is_zero() and (1 / c(0, 0)).is_infinite()
}

// This can lose the side of a cut. The quotient is that of x + 0i, whose zero can cancel z's.
test "a real number over a complex one has the zeros of the textbook formula" {
  side = each(1.0, -1.0)
  expect is_same(4 / c(-2, side * 0), c(-2, -side * 0))
  expect is_same(-4 / c(-2, side * 0), c(2, side * 0))
  expect is_same(4 / c(2, side * 0), c(2, 0)) and is_same(-4 / c(2, side * 0), c(-2, 0))
  expect is_same(4 / c(side * 0, 2), c(0, -2)) and is_same(4 / c(side * 0, -2), c(side * 0, 2))
}

test "an F64 operand counts as the nearest F32" (seed: u64) {
  z = Complex<F32>(3e-30, 4e-30)
  for x in edges + [1e-50, 1e-44, 1e40] + samples(seed, 170).map(sample => sample.re) {
    near = F32(x)
    got = [z + x, x + z, z - x, x - z, z * x, x * z, z / x, x / z]
    rounded = [z + near, near + z, z - near, near - z, z * near, near * z, z / near, near / z]
    for at, value in got { expect is_same(value, rounded[at]) }
  }
}

test "an F64 operand keeps its range and its digits if the work is done in F64" {
  (small, large) = (Complex<F32>(3e-30, 4e-30), Complex<F32>(3e30, 4e30))
  expect is_close_in_f32(Complex<F32>.nearest(small.to_f64() / 1e-50), Complex<F32>(3e20, 4e20))
  expect is_close_in_f32(Complex<F32>.nearest(small.to_f64() / 1e-44), Complex<F32>(3e14, 4e14))
  expect is_close_in_f32(Complex<F32>.nearest(small.to_f64() * 1e40), Complex<F32>(3e10, 4e10))
  expect is_close_in_f32(Complex<F32>.nearest(large.to_f64() / 1e40), Complex<F32>(3e-10, 4e-10))
  expect is_close_in_f32(Complex<F32>.nearest(1e40 / large.to_f64()), Complex<F32>(1.2e9, -1.6e9))

  sum = Complex<F32>.nearest(Complex<F32>(-3e38, 0).to_f64() + 4e38)
  difference = Complex<F32>.nearest(Complex<F32>(1, 0).to_f64() - 1.00000001)
  expect is_close_in_f32(sum, Complex<F32>(1e38, 0)) and difference == Complex<F32>(-1e-8, 0)
}
