import complex { Complex, Digits, Places }
import ./helpers { c, edges, have_same_sign, inf, is_same, largest, nan, samples, smallest }

test "a current is worked out from text, and written in both forms" {
  current = Complex<F64>.parse("230∠-120°") / Complex<F64>.parse("30 + j40")
  expect current.polar_text(4, 1) == "4.6∠-173.1°"
  expect current.rectangular_text(4, :j) == "-4.567-0.5502j"
}

test "each part is rounded from its exact value, with ties away from zero" {
  expect c(0.125, 2.675).rectangular_text(2) == "0.13+2.7i"
  expect c(0.125, 2.675).rectangular_text(3) == "0.125+2.67i"
  expect c(-2.5, -0.95).rectangular_text(1) == "-3-0.9i"
  expect c(1234.5, -0.0).rectangular_text(2) == "1200-0i"
  expect c(0.1, 0).rectangular_text(17) == "0.10000000000000001+0i"
  expect c(1.004, 1.996).rectangular_text(3) == "1+2i"
  expect c(largest, smallest).rectangular_text(3) == "1.8e+308+4.94e-324i"
}

test "it's the rounded value that decides on an exponent" {
  expect c(999.96, -1.23456e-7).rectangular_text(4) == "1000-1.235e-7i"
  expect c(9.96e20, 9.96e-7).rectangular_text(2) == "1e+21+0.000001i"
  expect c(9.96e20, 9.96e-7).rectangular_text(3) == "996000000000000000000+9.96e-7i"
  expect c(1, 1e-9).polar_text(1, 10) == "1∠5.73e-8°"
}

test "polar form rounds the magnitude to digits and the angle to places" {
  expect c(3, 4).polar_text(3, 2) == "5∠53.13°" and c(3, 4).polar_text(3, 0) == "5∠53°"
  expect c(-4, -1e-9).polar_text(3, 2) == "4∠-180°" and c(0, 1250).polar_text(2, 15) == "1300∠90°"
  expect c(1, 0.01).polar_text(1, 0) == "1∠1°" and c(1, 0.008).polar_text(1, 0) == "1∠0°"
}

test "every zero keeps its sign, even one made by rounding" {
  expect c(-0.0, -0.0).rectangular_text(5) == "-0-0i" and c(0, 0).rectangular_text(1, :j) == "0+0j"
  expect c(5, -1e-9).polar_text(3, 2) == "5∠-0°" and c(5, 1e-9).polar_text(3, 2) == "5∠0°"
  expect c(0, -0.0).polar_text(3, 2) == "0∠-0°" and c(-0.0, 0).polar_text(3, 2) == "0∠180°"
}

test "infinities and NaN are spelled as they print" {
  expect c(-inf, nan).rectangular_text(3) == "-Infinity+NaNi"
  expect c(nan, -inf).rectangular_text(3, :j) == "NaN-Infinityj"
  expect c(nan, -inf).polar_text(3, 2) == "Infinity∠NaN°"
    and c(nan, 1).polar_text(3, 2) == "NaN∠NaN°"
  expect c(largest, largest).polar_text(3, 2) == "Infinity∠45°"
}

test "an F32 is written from its own exact value" {
  expect Complex<F32>(0.1, -0.0).rectangular_text(17) == "0.10000000149011612-0i"
  expect Complex<F32>(1, 1).polar_text(17, 15) == "1.4142135381698608∠45°"
  expect Complex<F32>(3, 4).polar_text(3, 2) == "5∠53.13°"
}

test "a finite F32 whose magnitude is too large is written with an infinite one" {
  z = Complex<F32>(3e38, 3e38)
  expect z.is_finite() and z.polar_text(3, 1) == "Infinity∠45°"
}

test "17 digits read back as the very same number" (seed: u64) {
  for z in edges.map(x => c(x, -x)) + samples(seed, 80) + samples(seed, 1074).first_items(20) {
    expect is_same(Complex.parse(z.rectangular_text(17, :j)), z)
  }
}

test "what's written is laid out as the float that it stands for prints" (
  seed: u64,
  digits: Digits,
) {
  for z in samples(seed, 90) {
    // More than 15 digits may not be the shortest that identify a float.
    text = z.rectangular_text(min(digits, 15))
    expect "{Complex<F64>.parse(text)}" == text
  }
}

test "polar text reads back on the same side of the cut" (
  seed: u64,
  digits: Digits,
  places: Places,
) {
  for z in samples(seed, 90) {
    back = Complex<F64>.parse(z.polar_text(digits, places))
    expect have_same_sign(back.im, z.im)
    expect (back - z).abs() <= z.abs() * (5 * (0.1).powi(digits) + (0.1).powi(places + 2) + 2e-15)
  }
}
