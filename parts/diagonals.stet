// Numbers whose parts are equal in size. A power of one can land on an axis, and the base has no
// zero to say on which side, so that's decided here. `diagonal_power` decides it for a whole power
// of a finite number, which is all that README.md promises, and `diagonal_angle` for the rest.

part of complex

fn is_on_diagonal(z: Complex) -> Bool { z.re.abs() == z.im.abs() and z.re != 0 }

// Returns z^exponent, for a finite z on a diagonal above the real axis and a whole exponent other
// than 0. A real zero is positive, and an imaginary one has the exponent's sign.
inline fn diagonal_power(z: Complex, exponent: RealExponent) -> Complex {
  short = exponent.without_whole_turns()
  power = match exponent {
    :multiplied(n) => multiplied_power(z, n)
    :polar(x) => stretched_by_power(diagonal_angle(z).times(short).unit(), z, x)
  }

  // This goes by the exponent, since a part that only underflowed to zero keeps its true sign.
  rest = (short % 4).abs()
  if rest == 0 { return Complex(power.re, (0.0).copysign(short)) }
  if rest == 2 { Complex(0.0, power.im) } else { power }
}

// Returns the angle of a number on a diagonal above the real axis. The offset of -0.0 makes it
// count as just short of the diagonal, so a multiple that lands on an axis is just short of that.
// This keeps (-1 + i)^(4/3), whose angle rounds to pi, above the cut.
fn diagonal_angle(z: Complex) -> Angle {
  Angle { half_turns: if z.re > 0 { 0.25 } else { 0.75 }, offset: -0.0 }
}
