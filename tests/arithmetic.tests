import complex { Complex, i }
import ./helpers { c, edges, inf, is_same, largest, nan, scaled }

test "the operators work on complex and real numbers" {
  z = c(3, 4)
  expect z + c(1, -2) == c(4, 2) and z - c(1, -2) == c(2, 6) and -z == c(-3, -4)
  expect z * c(1, -2) == c(11, -2) and z.conj() == c(3, -4) and i * i == c(-1, 0)
  expect z + 1 == c(4, 4) and 1 - z == c(-2, -4) and 2 * z == c(6, 8) and z / 2 == c(1.5, 2)
}

test "F32 parts have them too" {
  z = Complex<F32>(3, 4)
  expect z * z.conj() + 1 == Complex<F32>(26, 0)
  expect Complex<F32>.nearest(c(0.1, 1e300)) == Complex<F32>(0.1, F32.infinity())
}

test "a number prints with the sign of each part" {
  expect "{c(3, 4)} {c(-1.5, -2)} {c(-0.0, -0.0)} {c(0, 0)}" == "3+4i -1.5-2i -0-0i 0+0i"
  expect "{c(-inf, nan)} {Complex<F32>(0.1, 0.2)}" == "-Infinity+NaNi 0.1+0.2i"
}

test "one infinite part makes a number infinite" {
  expect c(largest, 0).is_finite() and not c(largest, 0).is_infinite() and not c(1, 0).is_nan()
  expect c(nan, -inf).is_infinite() and not c(nan, -inf).is_nan() and not c(1, inf).is_finite()
  expect c(1, nan).is_nan() and not c(1, nan).is_infinite() and not c(nan, 1).is_finite()
}

test "a product that fits doesn't overflow on the way" {
  // 17 * 17 is over 256, so the first step of the formula overflows. 240 and 238 are under it.
  z = scaled(c(17, 7), 508)
  expect z * z == scaled(c(240, 238), 1016)
  expect is_same(c(1e200, 1e200) * c(1e200, 1e200), c(0, inf))
}

test "scaling the factors only scales the product" (a: i8, b: i8, x: i8, y: i8, shift: u8) {
  (z, w) = (c(F64(a), F64(b)), c(F64(x), F64(y)))
  exponent = 500 + Int(shift) % 16
  expect is_same(scaled(z, exponent) * scaled(w, exponent), scaled(z * w, 2 * exponent))
}

test "an infinity times anything but zero or NaN is infinite" {
  z = each(c(inf, 0), c(-inf, inf), c(nan, -inf), c(largest, inf))
  w = c(each(edges), each(edges))
  for product in [z * w, w * z] {
    expect if w.is_nan() or w == c(0, 0) { product.is_nan() } else { product.is_infinite() }
  }
}
