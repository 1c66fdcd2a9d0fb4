import complex { Complex }
import math { pi }
import ./helpers { c, edges, inf, is_close, is_same, samples, scaled }

// This is acosh(2).
const height = 1.3169578969248168

test "a formula with a real number stays on the side of the cut that its zero picks" {
  side = each(1.0, -1.0)
  z = c(5, side * 0)
  expect is_same((1 - z).sqrt(), c(0, -side * 2))
  expect is_same((z - 9).sqrt(), c(0, side * 2))
  expect is_same((-9 + z).sqrt(), c(0, side * 2)) and is_same((z + -9).sqrt(), c(0, side * 2))
  expect is_same((-5 * z).sqrt(), c(0, -side * 5)) and is_same((z * -5).sqrt(), c(0, -side * 5))
  expect is_same((z / -5).ln(), c(0, -side * pi))
  expect is_same((-20 * z.reciprocal()).sqrt(), c(0, side * 2))
  expect is_close((10 * z.reciprocal()).asin(), c(pi / 2, -side * height))
}

test "so does one in F32" {
  side: F32 = each(1, -1)
  z = Complex<F32>(5, side * 0)
  expect (1 - z).sqrt() == Complex<F32>(0, -side * 2)
  expect (z - 9).sqrt() == Complex<F32>(0, side * 2)
}

test "a real operand works on each part alone" {
  for x in edges {
    for re in edges {
      for im in edges {
        z = c(re, im)
        expect is_same(x + z, c(x + re, im)) and is_same(z + x, c(re + x, im))
        expect is_same(x - z, c(x - re, -im)) and is_same(z - x, c(re - x, im))
        expect is_same(x * z, c(x * re, x * im)) and is_same(z * x, c(re * x, im * x))
        expect is_same(z / x, c(re / x, im / x)) and is_same(x / z, c(x, 0) / z)
        expect is_same(z.conj() / x, (z / x).conj())
      }
    }
  }
}

test "a real number over a complex one is a multiple of its reciprocal" (seed: u64) {
  drawn = samples(seed, 450)
  for at, z in drawn {
    x = drawn[(at + 1) % drawn.size].re
    expect is_close(x / z, x * z.reciprocal())
  }
}

test "a real number over a complex one doesn't overflow or vanish on the way" {
  exponent = each(-1074, -600, 600, 1019)
  expect (25.0).ldexp(exponent) / scaled(c(3, 4), exponent) == c(3, -4)
  expect (inf / c(3, 4)).is_infinite() and (1 / c(inf, 4)).is_zero() and (1 / c(0, 0)).is_infinite()
}

// NOTES.md asks the owner about this. The quotient is that of x + 0i, whose zero can cancel z's.
test "a real number over a complex one has the zeros of the textbook formula" {
  side = each(1.0, -1.0)
  expect is_same(4 / c(-2, side * 0), c(-2, -side * 0))
  expect is_same(-4 / c(-2, side * 0), c(2, side * 0))
  expect is_same(4 / c(2, side * 0), c(2, 0)) and is_same(-4 / c(2, side * 0), c(-2, 0))
  expect is_same(4 / c(side * 0, 2), c(0, -2)) and is_same(4 / c(side * 0, -2), c(side * 0, 2))
}
