// Whole powers of a number whose parts are equal in size, with each kind of exponent.
import complex { Complex }
import ./helpers { c, is_close, is_same }

// Returns z^n with n as an integer, as a real and as a complex number with either zero.
fn powers<T: Float + Ordered>(z: Complex<T>, n: Int) -> List<Complex> {
  x = T(n)
  [z.powi(n), z.powf(x), z.pow(Complex(x, T(0.0))), z.pow(Complex(x, T(-0.0)))].map(
    power => power.to_f64()
  )
}

fn powers_in_both_sizes(z: Complex, n: Int) -> List<Complex> {
  powers(z, n) + powers(Complex<F32>.nearest(z), n)
}

test "a power is on the same side of the cut however its exponent is given" {
  side = each(1.0, -1.0)
  for power in powers(c(-1, side), 68) {
    expect is_close(power, c(-17179869184, 0), epsilons: 16)
    expect power.im.bits() == (side * 0).bits()
    expect is_close(power.sqrt(), c(0, side * 131072), epsilons: 16)
  }
}

test "an imaginary zero goes by the signs of the base's imaginary part and the exponent" {
  for power in powers_in_both_sizes(c(1, 1), 12) {
    expect is_same(power, c(-64, 0)) and is_same(power.sqrt(), c(0, 8))
  }

  for power in powers_in_both_sizes(c(1, 1), 8) { expect is_same(power, c(16, 0)) }
  for power in powers_in_both_sizes(c(-1, 1), 4) { expect is_same(power, c(-4, 0)) }
  for power in powers_in_both_sizes(c(-1, 1), -4) { expect is_same(power, c(-0.25, -0.0)) }
}

test "a real zero is positive" {
  for power in powers(c(-1, 1), 66) {
    expect power.re.bits() == 0 and is_close(power, c(0, -8589934592), epsilons: 16)
  }
}

test "a base that's off the diagonals has no part in that rule" {
  for power in powers(c(-2, -0.0), 3) { expect is_same(power, c(-8, -0.0)) }
  for power in powers(c(1, 2), 5) { expect is_same(power, c(41, -38)) }
}
