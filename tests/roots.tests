import complex { Complex, i }
import math { pi }
import ./helpers {
  c, inf, is_close, is_close_in_f32, is_same, largest, nan, samples, scaled, smallest,
}

test "the square of a square root is the original" (seed: u64) {
  for z in samples(seed, 960) {
    root = z.sqrt()
    expect root.re >= 0 and is_close(root * root, z)
  }
}

test "the square of a square root is the original in F32" (seed: u64) {
  for sample in samples(seed, 90) {
    z = Complex<F32>.nearest(sample)
    expect is_close_in_f32(z.sqrt() * z.sqrt(), z, epsilons: 3)
  }
}

test "a perfect square has an exact root at any scale" {
  exponent = each(-537, -500, 0, 499, 510)
  expect scaled(c(3, 4), 2 * exponent).sqrt() == scaled(c(2, 1), exponent)
  expect scaled(c(-3, -4), 2 * exponent).sqrt() == scaled(c(1, -2), exponent)
}

test "the sign of zero picks the side of the square root's cut" {
  expect is_same(c(-4, 0).sqrt(), c(0, 2)) and is_same(c(-4, -0.0).sqrt(), c(0, -2))
  expect is_same(c(4, -0.0).sqrt(), c(2, -0.0)) and is_same(c(-0.0, -0.0).sqrt(), c(0, -0.0))
}

test "negating a positive real number puts it below the cut" {
  negated = -c(4, 0)
  expect is_same(negated, c(-4, -0.0)) and is_same(negated.sqrt(), c(0, -2))
}

test "square roots at and beyond the end of the range" {
  expect is_close(c(largest, largest).sqrt(), c(1, 1).sqrt() * largest.sqrt())
  expect is_same(c(-inf, 1).sqrt(), c(0, inf)) and is_same(c(inf, -1).sqrt(), c(inf, -0.0))
  expect is_same(c(nan, inf).sqrt(), c(inf, inf)) and c(1, nan).sqrt().is_nan()
}

fn quadratic_root<T: Float>(b: T, constant: T) -> T { ((b * b - 4 * constant).sqrt() - b) / 2 }

test "code that's written for any Float takes a Complex" {
  expect quadratic_root(c(2, 0), c(5, 0)) == c(-1, 2)

  // The square of -2 + 0i is 4 - 0i, so this discriminant is below the cut.
  expect quadratic_root(c(-2, 0), c(5, 0)) == c(1, -2)
  expect math.sum([c(1, 2), c(3, 4)]) == c(4, 6)
}

test "the sign of zero picks the side of a root's cut" {
  side = each(1.0, -1.0)
  expect is_close(c(-8, side * 0).root(3), c(1, side * (3.0).sqrt()))
  expect is_close(c(-4, side * 0).root(4), c(1, side))
}

test "a perfect power has an exact root" {
  for base in 1..=200 {
    for degree in 1..=6 {
      expect c(F64(base.pow(degree)), 0).root(degree) == c(F64(base), 0)
    }
  }

  expect c(smallest, 0).root(3) == c((1.0).ldexp(-358), 0)
}

test "the roots go counterclockwise from the principal one" (seed: u64, pick: u8) {
  degree = 1 + Int(pick) % 9
  step = Complex.from_polar(1.0, 2 * pi / F64(degree))
  for z in samples(seed, 900) {
    roots = z.roots(degree)
    expect roots[0].arg().is_near(z.arg() / F64(degree), 1e-15)
    for k, root in roots {
      expect is_close(root.powi(degree), z, epsilons: F64(8 * degree))
      expect is_close(root * step, roots[(k + 1) % degree], epsilons: 12)
    }
  }
}

test "roots on an axis are exactly on it" {
  expect c(16, 0).roots(4) == [c(2, 0), 2 * i, c(-2, 0), -2 * i]
  expect c(-27, 0).roots(3)[1] == c(-3, 0)
  expect Complex<F32>(-27, 0).roots(3)[1] == Complex<F32>(-3, 0)
}

test "a root on the negative real axis keeps its side" {
  side = each(1.0, -1.0)
  expect is_same(c(-8, side * 0).roots(3)[if side > 0 { 1 } else { 2 }], c(-2, side * 0))
  expect is_same(c(16, side * 0).roots(4)[2], c(4, side * 0).roots(2)[1])
}

test "the roots of a real number come in conjugate pairs" {
  roots = c(each(5.0, -5.0), each(0.0, -0.0)).roots(each(1..12))
  expect roots.all(root => roots.has(root.conj()))
}

test "roots at and beyond the end of the range" {
  expect is_close(c(largest, largest).root(4), c(largest, largest).sqrt().sqrt())
  expect c(smallest, smallest).root(Int.max_value()).re.is_near(1, 2e-16)
  expect c(0, 0).roots(5).all(root => root.is_zero())
  expect c(-inf, 1).roots(5).all(root => root.is_infinite())
  expect c(nan, 1).roots(5).all(root => root.is_nan())
}
