import complex { Complex }
import math { pi }
import ./helpers { c, inf, is_close, is_close_in_f32, is_same, largest, nan, samples, smallest }

test "known exponentials and logarithms" {
  expect is_close(c(0, pi).exp(), c(-1, 0)) and is_same(c(0, 0).exp(), c(1, 0))
  expect is_close(c(1, 2).exp(), c(-1.1312043837568135, 2.4717266720048188))
  expect is_close(c(3, -4).ln(), c(1.6094379124341003, -0.9272952180016122))
  expect is_same(c(1, 0).ln(), c(0, 0))
}

test "the exponential undoes the principal logarithm" (seed: u64) {
  for z in samples(seed, 4) {
    expect z.ln().im.abs() <= pi and is_close(z.ln().exp(), z, epsilons: 16)
  }
}

test "the sign of zero picks the side of the logarithm's cut" {
  expect is_same(c(-1, 0).ln(), c(0, pi)) and is_same(c(-1, -0.0).ln(), c(0, -pi))
  expect is_same(c(0, 0).ln(), c(-inf, 0)) and is_same(c(-0.0, -0.0).ln(), c(-inf, -pi))
}

test "in F32, the exponential of a logarithm crosses the cut" {
  back = Complex<F32>(-4, 0).ln().exp()
  expect back.re == -4 and back.im.is_near(-3.5e-7, 1e-9)
  expect back.sqrt().re.is_near(0, 1e-7) and back.sqrt().im == -2
}

test "an exponential's parts only overflow when they have to" {
  expect is_close(c(710, pi / 4).exp(), c(1.5796728482882015e308, 1.5796728482882013e308))
  expect is_same(c(5000, 0).exp(), c(inf, 0)) and c(5000, -2).exp() == c(-inf, -inf)

  far = c(1450, smallest).exp()
  expect far.re == inf and far.im.ln().is_near(1450 + smallest.ln(), 1e-12)
}

test "a logarithm keeps its digits where the magnitude would lose them" {
  expect is_close(c(largest, largest).ln(), c(710.1292864836639, pi / 4))
  expect is_close(c(smallest, smallest).ln(), c(-744.0934983311013, pi / 4))
  expect c(1, 1e-100).ln().re.is_near(5e-201, 1e-215)
  expect c(0.6, 0.8).ln().re.is_near(2.2204460492503132e-17, 1e-31)
}

test "exponentials and logarithms of infinities and NaN" {
  expect is_same(c(inf, 0).exp(), c(inf, 0)) and is_same(c(inf, nan).exp(), c(inf, nan))
  expect c(-inf, nan).exp().is_zero() and c(-inf, 2).exp().is_zero()
  expect c(each(-5000.0, 1.0, 5000.0), each(inf, nan)).exp().is_nan()
  expect is_same(c(-inf, 1).ln(), c(inf, pi)) and is_same(c(nan, inf).ln(), c(inf, nan))
}

fn geometric_mean<T: Smooth>(a: T, b: T) -> T { ((a.ln() + b.ln()) / 2).exp() }

test "code that's written for any Smooth takes a Complex" {
  expect is_close(geometric_mean(c(0, 2), c(0, 8)), c(0, 4))

  narrow = geometric_mean(Complex<F32>(0, 2), Complex<F32>(0, 8))
  expect is_close_in_f32(narrow, Complex<F32>(0, 4), epsilons: 2)
}
