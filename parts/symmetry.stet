// Mirroring in the real axis. A function is only worked out above that axis, and its values below
// are mirror images. So it can't get one side of a cut on that axis right and the other wrong.

part of complex

// A number or an angle, which has a mirror image in the real axis.
trait Mirrored: Plain { mirrored(self) -> Self uses nothing }

Complex<T> is Mirrored {
  fn mirrored(self) -> Complex<T> { @conj() }
}

Angle is Mirrored {
  fn mirrored(self) -> Angle { @times(-1) }
}

// Returns the value's mirror image if `side`, which is an imaginary part or an angle, has a minus
// sign. So -0.0 counts as below the axis, and NaN as above it.
fn mirrored_if_below<V: Mirrored>(value: V, side: F64) -> V {
  if has_minus_sign(side) { value.mirrored() } else { value }
}

// Applies a function for which f(conj z) = conj f(z). `upper` is only given numbers whose imaginary
// part has no minus sign.
fn Complex.by_symmetry(self, upper: pure fn(Complex) -> Complex) -> Complex<T> {
  spec above = Complex(F64(@re), F64(@im.abs()))

  // This lets the proofs about conjugates treat `upper` as one value, and not follow its branches.
  claim identical(result, mirrored_if_below(Complex<T>.nearest(upper(above)), F64(@im)))

  value = Complex<T>.nearest(upper(Complex(F64(@re), F64(@im.abs()))))
  mirrored_if_below(value, F64(@im))
}
