import complex { Complex }
import ./helpers {
  c, edge_grid, edges, have_same_sign, inf, is_close, is_same, largest, nan, samples, smallest,
}

fn at(magnitude: F64, angle: F64) -> Complex { Complex.from_polar_degrees(magnitude, angle) }

test "a multiple of 90 degrees is exactly on an axis" {
  expect is_same(at(230, 90), c(0, 230))
  expect is_same(at(4, 180), c(-4, 0)) and is_same(at(4, 540), c(-4, 0))
  expect is_same(at(4, -180), c(-4, -0.0)) and is_same(at(4, -180).sqrt(), c(0, -2))
}

test "on an axis, an imaginary zero has the angle's sign and a real zero is positive" {
  (size, turns) = (each(smallest, 4.0, largest, inf), each(0.0, 1.0, 7.0, 1e12))
  for quarters, z in [c(size, 0), c(0, size), c(-size, 0), c(0, -size)] {
    angle = 360 * turns + 90 * F64(quarters)
    expect is_same(at(size, angle), z) and is_same(at(size, -angle), c(z.re, -z.im))
  }
}

test "whole turns drop out exactly" (turns: i32) {
  expect is_same(at(2, 1e22), at(2, 280)) and is_same(at(2, largest), at(2, 128))
  for eighths in 1..2880 {
    angle = F64(eighths) / 8
    expect at(3, angle + 360 * F64(turns)) == at(3, angle)
  }
}

test "degrees agree with radians" (seed: u64) {
  for z in samples(seed, 0) {
    expect is_close(at(z.re, 180 * z.im), Complex.from_polar(z.re, (180 * z.im).to_radians()))
    expect z.arg_degrees().is_near(z.arg().to_degrees(), 1e-13)
  }
}

test "negative magnitudes and special values are as for radians" {
  magnitude = each(edges)
  for angle in [0.0, -0.0, inf, nan] {
    expect is_same(at(magnitude, angle), Complex.from_polar(magnitude, angle))
  }

  expect is_same(at(-2, 90), c(-0.0, -2)) and is_same(at(-2, 180), c(2, -0.0))
  expect is_same(at(inf, 120), c(-inf, inf)) and is_same(at(inf, smallest), c(inf, inf))
  expect at(nan, 90).is_nan() and at(1, -inf).is_nan() and is_same(at(0, -inf), c(0, -0.0))
}

test "opposite angles give conjugates, and conjugates have opposite angles" (seed: u64) {
  on_edges = edge_grid.filter(z => not z.im.is_nan())
  for z in on_edges + samples(seed, 12) + samples(seed, 1074) {
    expect is_same(at(z.re, -z.im), at(z.re, z.im).conj())
    expect z.conj().arg_degrees().bits() == (-z.arg_degrees()).bits()
  }
}

test "an axis or a diagonal has an exact multiple of 45 as its angle" {
  x = each(smallest, 1.0, 3.0, 1e200, largest, inf)
  for eighths, z in [c(x, 0), c(x, x), c(0, x), c(-x, x), c(-x, 0)] {
    angle = 45 * F64(eighths)
    expect z.arg_degrees().bits() == angle.bits()
    expect z.conj().arg_degrees().bits() == (-angle).bits()
    expect at(x, angle).arg_degrees() == angle
  }

  expect c(-1, -1).arg_degrees() == -135 and c(-4, -0.0).arg_degrees() == -180
}

test "the angle of a special value is as for radians" {
  z = each(edge_grid)
  if z.is_finite() and not z.is_zero() { return }
  expect z.arg_degrees().bits() == z.arg().to_degrees().bits()
}

test "a tiny angle doesn't vanish on the way to or from radians" {
  expect at(1e300, smallest).im.is_near(8.62307224092198e-26, 1e-40)
  expect c(10, smallest).arg_degrees() == 6 * smallest
  expect c(1e-20, smallest).arg_degrees().is_near(2.83078763091087e-302, 1e-316)
}

test "polar form in degrees converts back" (seed: u64) {
  for z in samples(seed, 960) {
    expect z.arg_degrees().abs() <= 180 and is_close(at(z.abs(), z.arg_degrees()), z)
  }
}

fn through_degrees<T: Float + Ordered>(z: Complex<T>) -> Complex<T> {
  Complex.from_polar_degrees(z.abs(), z.arg_degrees())
}

test "an F32 on the cut comes back unchanged from degrees" {
  side: F32 = each(1, -1)
  z = Complex<F32>(-4, side * 0)
  back = through_degrees(z)
  expect is_same(back, z) and is_same(back.sqrt(), Complex<F32>(0, side * 2))
}

test "degrees and back keep the side of the negative real axis" (seed: u64) {
  for sample in samples(seed, 30) + samples(seed, 120) {
    for im in [sample.im, sample.im * 0] {
      z = c(-sample.re.abs(), im)
      for back in [through_degrees(z), through_degrees(Complex<F32>.nearest(z)).to_f64()] {
        expect have_same_sign(back.im, im)
      }
    }
  }
}

test "degrees don't keep the side of the imaginary axis" {
  expect is_same(through_degrees(c(each(0.0, -0.0), 2)), c(0, 2))
}

test "an F32 in degrees is the F64 result, rounded" (seed: u64) {
  for sample in samples(seed, 12) + samples(seed, 140) + [c(230, 90), c(4, -180), c(-1, -1)] {
    z = Complex<F32>.nearest(sample)
    precise = Complex<F32>.nearest(at(F64(z.re), F64(z.im)))
    expect is_same(Complex.from_polar_degrees(z.re, z.im), precise)
    expect z.arg_degrees().bits() == F32(z.to_f64().arg_degrees()).bits()
  }
}
