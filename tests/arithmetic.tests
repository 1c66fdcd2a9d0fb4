import complex { Complex, i }
import math { pi }
import math
import random
import ./helpers { c, edge_grid, inf, is_close, is_same, largest, nan, scaled, smallest }

test "the operators work on complex and real numbers" {
  z = c(3, 4)
  expect z + c(1, -2) == c(4, 2) and z - c(1, -2) == c(2, 6) and -z == c(-3, -4)
  expect z * c(1, -2) == c(11, -2) and z.conj() == c(3, -4) and i * i == c(-1, 0)
  expect z + 1 == c(4, 4) and 1 - z == c(-2, -4) and 2 * z == c(6, 8) and z / 2 == c(1.5, 2)
}

test "F32 parts have them too" {
  z = Complex<F32>(3, 4)
  expect z * z.conj() + 1 == Complex<F32>(26, 0)
  expect Complex<F32>.nearest(c(0.1, 1e300)) == Complex<F32>(0.1, F32.infinity())
}

test "a number prints with the sign of each part" {
  expect "{c(3, 4)} {c(-1.5, -2)} {c(-0.0, -0.0)} {c(0, 0)}" == "3+4i -1.5-2i -0-0i 0+0i"
  expect "{c(-inf, nan)} {Complex<F32>(0.1, 0.2)}" == "-Infinity+NaNi 0.1+0.2i"
}

test "`==` ignores the sign of a zero, and a NaN doesn't equal itself" {
  expect c(0, 0) == c(-0.0, -0.0)
  expect not (c(nan, 0) == c(nan, 0))
}

test "one infinite part makes a number infinite" {
  expect c(largest, 0).is_finite() and not c(largest, 0).is_infinite() and not c(1, 0).is_nan()
  expect c(nan, -inf).is_infinite() and not c(nan, -inf).is_nan() and not c(1, inf).is_finite()
  expect c(1, nan).is_nan() and not c(1, nan).is_infinite() and not c(nan, 1).is_finite()
}

test "a product that fits doesn't overflow on the way" {
  // 17 * 17 is over 256, so the first step of the formula overflows. 240 and 238 are under it.
  z = scaled(c(17, 7), 508)
  expect z * z == scaled(c(240, 238), 1016)
  expect is_same(c(1e200, 1e200) * c(1e200, 1e200), c(0, inf))
}

test "a product that fits doesn't vanish on the way" {
  // Each term of the imaginary part is half of the smallest float.
  expect scaled(c(1, 1), -537) * scaled(c(1, 1), -538) == c(0, smallest)
}

test "a product that's barely below a cut stays below it" {
  // The imaginary part is -1e-400.
  expect (c(-1e-200, 0) * c(1, 1e-200)).arg() == -pi
}

test "scaling the factors only scales the product" (a: i8, b: i8, x: i8, y: i8, shift: u8) {
  (z, w) = (c(F64(a), F64(b)), c(F64(x), F64(y)))
  exponent = 500 + Int(shift) % 16
  expect is_same(scaled(z, exponent) * scaled(w, exponent), scaled(z * w, 2 * exponent))
}

// Each part is exact before it's scaled, so it should be rounded just once, and keep its sign even
// if it rounds to zero.
test "a product keeps each part, and its sign, at the bottom of the range" (seed: u64) {
  var rng = random.new(seed)
  for _ in 0..200 {
    [a, b, x, y] = List.filled_by(4, _ => F64(rng.below(19) - 9)) else panic("there are four")
    (z, w) = (c(a, b), c(x, y))
    (first, total) = (-30 - rng.below(1000), -1060 - rng.below(30))
    expect is_same(scaled(z, first) * scaled(w, total - first), scaled(z * w, total))

    // Here only one part of the product is tiny.
    thin_z = c(a.ldexp(-300), b.ldexp(total + 300))
    thin_w = c(x.ldexp(-300), y.ldexp(total + 300))
    tiny_part = (z * w).im.ldexp(total)
    expect (thin_z * thin_w).im.bits() == tiny_part.bits()
    expect (c(thin_z.im, -thin_z.re) * thin_w).re.bits() == tiny_part.bits()
  }
}

test "an infinity times anything but zero or NaN is infinite" {
  z = each(c(inf, 0), c(-inf, inf), c(nan, -inf), c(largest, inf))
  w = each(edge_grid)
  for product in [z * w, w * z] {
    expect if w.is_nan() or w == c(0, 0) { product.is_nan() } else { product.is_infinite() }
  }
}

test "division undoes multiplication" (a: i16, b: i16, x: i16, y: i16) {
  (z, w) = (c(F64(a), F64(b)), c(F64(x), F64(y)))
  if not w.is_zero() { expect z * w / w == z }
}

test "a real number can be divided by a complex one" {
  expect 25 / c(3, 4) == c(3, -4) and c(3, 4).reciprocal() == c(0.12, -0.16)
}

test "scaling the operands only scales the quotient" (a: i16, b: i16, x: i16, y: i16) {
  (z, w) = (c(F64(a), F64(b)), c(F64(x), F64(y)))
  if w.is_zero() { return }
  for up in [-1074, -600, 0, 500, 1008] {
    for down in [-1074, -600, 0, 500, 1008] {
      expect is_same(scaled(z, up) / scaled(w, down), scaled(z / w, up - down))
    }
  }
}

fn powers_of_two(re: Int, im: Int) -> Complex { c((1.0).ldexp(re), (1.0).ldexp(im)) }

// Most are from Baudin and Smith, "A Robust Complex Division in Scilab".
test "quotients that defeat Smith's method" {
  expect c(1, 1) / powers_of_two(0, 1023) == powers_of_two(-1023, -1023).conj()
  expect c(1, 1) / powers_of_two(-1023, -1023) == c((1.0).ldexp(1023), 0)
  expect powers_of_two(1023, -1023) / powers_of_two(677, -677) == powers_of_two(346, -1008).conj()
  expect powers_of_two(1023, 1023) / c(1, 1) == c((1.0).ldexp(1023), 0)
  expect powers_of_two(1020, -844) / powers_of_two(656, -780) == powers_of_two(364, -1072).conj()
  expect powers_of_two(-71, 1021) / powers_of_two(1001, -323) == powers_of_two(-1072, 20)
  expect is_close(powers_of_two(-1074, -1074) / powers_of_two(-1073, -1074), c(0.6, 0.2))
  expect c(largest, largest) / c(largest, -largest) == i
}

test "F32 division doesn't overflow on the way" {
  z = each(Complex<F32>(3e38, 3e38), Complex<F32>(1e-45, 1e-45))
  expect z / z.conj() == Complex<F32>(0, 1)
}

test "division by zero, infinity and NaN" {
  z = each(edge_grid)
  zero = c(each(0.0, -0.0), 0)
  infinite = each(c(inf, inf), c(nan, -inf), c(inf, largest))
  expect if z.is_zero() or z.is_nan() { (z / zero).is_nan() } else { (z / zero).is_infinite() }
  expect if z.is_finite() {
    (z / infinite).is_zero() and (infinite / z).is_infinite()
  } else {
    (z / infinite).is_nan() and (infinite / z).is_nan()
  }

  expect (z / c(nan, 1)).is_nan() and (c(1, nan) / z).is_nan()
}

test "a reciprocal keeps the signs of zeros and infinities" {
  expect is_same(c(-2, 0).reciprocal(), c(-0.5, -0.0))
  expect is_same(c(2, 0).reciprocal(), c(0.5, -0.0))
  expect is_same(c(-0.0, -2).reciprocal(), c(-0.0, 0.5))
  expect is_same(c(-0.0, 0).reciprocal(), c(-inf, -0.0))
  expect is_same(c(smallest, 0).reciprocal(), c(inf, -0.0))
  expect is_same(c(-inf, -1).reciprocal(), c(-0.0, 0))
  expect c(nan, 1).reciprocal().is_nan()
}

test "terms that cancel give a positive zero, and so does `math.sum`" {
  expect is_same(c(1, 1) * c(1, -1), c(2, 0)) and is_same(c(1, -1) * c(1, 1), c(2, 0))

  z = c(-4, -0.0)
  expect is_same(z + z, c(-8, -0.0)) and is_same(math.sum([z, z]), c(-8, 0))
}
