// Angles that stay exact on the axes and the diagonals, for powers, roots and `arg_degrees`.

part of complex

// The angle half_turns * pi + offset. One float can't be exactly on an axis, since pi is rounded,
// and would lose a small offset from one. On an axis, the sign of a zero offset picks the side.
type Angle { half_turns: F64, offset: F64 }

// Returns the angle of z, measured from the nearest axis unless it's on a diagonal.
fn angle_of(z: Complex) -> Angle {
  (x, y) = (z.re, z.im.abs())
  upper = if is_on_diagonal(z) {
    diagonal_angle(z)
  } else if y > x.abs() {
    Angle { half_turns: 0.5, offset: -x.atan2(y) }
  } else if has_minus_sign(x) {
    Angle { half_turns: 1, offset: -y.atan2(-x) }
  } else {
    Angle { half_turns: 0, offset: y.atan2(x) }
  }

  mirrored_if_below(upper, z.im)
}

fn Angle.times(self, factor: F64) -> Angle {
  Angle {
    half_turns: times_keeping_zero(@half_turns, factor),
    offset: times_keeping_zero(@offset, factor),
  }
}

fn Angle.over(self, degree: Degree) -> Angle {
  Angle { half_turns: @half_turns / F64(degree), offset: @offset / F64(degree) }
}

fn Angle.degrees(self) -> F64 { 180 * @half_turns + @offset.to_degrees() }

// Returns the point on the unit circle at this angle, or NaN if the angle isn't finite. It turns by
// quarters, which carries a zero offset's sign to whichever axis the angle is on. Reflecting, as
// `unit_at_degrees` does, would give some of those zeros the other sign.
fn Angle.unit(self) -> Complex {
  Angle { half_turns, offset } = mirrored_if_below(self, @half_turns)
  within_turn = half_turns % 2
  quarters = (2 * within_turn).round()
  rest = within_turn - quarters / 2

  // Adding a zero could change the sign of a zero offset.
  Complex { re, im } = unit_at(if rest == 0 { offset } else { rest * pi + offset })
  unit = if quarters == 1 {
    Complex(-im, re)
  } else if quarters == 2 {
    Complex(-re, -im)
  } else if quarters == 3 {
    Complex(im, -re)
  } else {
    Complex(re, im)
  }

  mirrored_if_below(unit, @half_turns)
}
