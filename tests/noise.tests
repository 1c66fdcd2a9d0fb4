import complex { Complex }
import math { pi }
import ./helpers { c, inf, is_same, nan }

fn is_kept(z: Complex, tolerance: F64, floor: F64 = 0) -> Bool {
  is_same(z.without_noise(tolerance, floor), z)
}

test "the noise from a right angle in radians is cleared, but only on request" {
  volts = Complex.from_polar(230.0, pi / 2)
  expect volts.without_noise(1e-12).rectangular_text(4, :j) == "0+230j"
  expect volts.rectangular_text(4, :j) == "1.408e-14+230j"
}

test "the tolerance is relative to the magnitude" {
  expect is_kept(c(3, -4), 1e-12) and is_kept(c(1e-20, 2e-20), 1e-12)
  expect is_kept(c(1000, 0.002), 1e-6)
  expect "{c(1000, 0.002).without_noise(1e-5)}" == "1000+0i"
}

test "both parts are judged against the number as it was given" {
  expect is_kept(c(3, 4), 0.5)
  expect "{c(3, 4).without_noise(0.7)}" == "0+4i"
  expect "{c(3, 4).without_noise(0.9)}" == "0+0i"
  expect "{c(4, 3).without_noise(0.9, floor: 3.5)}" == "0+0i"
}

test "a floor clears the parts that are below it" {
  expect is_same(c(3e-14, 3e-14).without_noise(1e-12), c(3e-14, 3e-14))
  expect c(3e-14, 3e-14).without_noise(1e-12, floor: 1e-9).polar_text(4, 1) == "0∠0°"
  expect "{c(0.5, 0.25).without_noise(0, floor: 0.5)}" == "0.5+0i"
  expect is_same(c(-0.5, (0.5).nextafter(0)).without_noise(0, floor: 0.5), c(-0.5, 0))
}

test "a limit that's zero, negative or NaN clears nothing, and the other still applies" {
  unused = each(0.0, -0.0, -1.0, -inf, nan)
  z = c(5, 1e-20)
  expect is_kept(z, unused) and is_kept(z, 0, unused)
  expect "{z.without_noise(unused, floor: 1e-9)}" == "5+0i"
  expect "{z.without_noise(1e-12, floor: unused)}" == "5+0i"
}

test "a number with an infinite or NaN part is unchanged" {
  z = each(c(inf, 1), c(1e-20, nan), c(1, -inf), c(nan, 1e-20), c(inf, nan))
  expect is_kept(z, 1e-12, 10) and is_kept(z, inf, inf)
}

test "noise is cleared in F32" {
  expect "{Complex<F32>(2e-5, 230).without_noise(1e-6)}" == "0+230i"
  expect "{Complex<F32>(0.7, 0.6).without_noise(0, floor: 0.7)}" == "0.7+0i"
}

test "a cleared part stays on its side of a cut" {
  expect "{c(-4, -1e-20).without_noise(1e-12).sqrt()}" == "0-2i"
  expect "{c(-4, 1e-20).without_noise(1e-12).sqrt()}" == "0+2i"
  expect c(-4, -1e-20).without_noise(0, floor: 1e-9).arg_degrees() == -180
  expect c(-1e-20, 2).without_noise(1e-12).atan().re == -pi / 2
  expect is_kept(c(-4, -0.0), 1e-12, 1e-9) and is_kept(c(-0.0, -0.0), 1e-12, 1e-9)
}

test "adding zero drops the signs of cleared parts" {
  quiet = c(-3e-14, -3e-14).without_noise(1e-12, floor: 1e-9)
  expect "{quiet}" == "-0-0i" and (quiet + c(0, 0)).polar_text(4, 1) == "0∠0°"
}
