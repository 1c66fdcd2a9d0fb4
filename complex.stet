// Complex numbers. A `Complex` has float parts, and a `ComplexOver` has parts of any numeric type.
// README.md lists the branch cuts, the special values, the accuracy and the forms of text.
//
//     z = Complex(3.0, 4.0)
//     w = z * z.conj() + 2 * complex.i

pub module

part parts/any_number, parts/arithmetic, parts/symmetry, parts/polar, parts/angle, parts/degrees
part parts/roots, parts/powers, parts/diagonals, parts/exponential, parts/trigonometry
part parts/inverses, parts/noise, parts/reading, parts/writing, parts/whole
part proofs/overflow, proofs/polar, proofs/degrees, proofs/square_root, proofs/inverses
part proofs/noise

import big
import math { pi }
import ./parts/numeral
import ./parts/real {
  has_minus_sign, infinity, is_plus, is_up_to, ln_2, nan, times_keeping_zero, two_to_the_54,
}
import ./parts/syntax
import ./proofs/assumed
import ./proofs/lemmas
import ./wide { Wide }

// The number re + im * i, where T is F64 or F32. It has `+`, `-`, `*` and `/`, with a real number
// on either side too. That counts as the nearest T, so for an F32 number and an F64 x, write
// `Complex<F32>.nearest(z.to_f64() / x)` to keep x's range and digits.
pub data Complex<T: Float + Ordered = F64> { re: T, im: T }
pub Complex is vector (re as real)

// The imaginary unit.
pub const i: Complex = Complex(0.0, 1.0)

const zero: Complex = Complex(0.0, 0.0)
const one: Complex = Complex(1.0, 0.0)
const undefined: Complex = Complex(nan, nan)

pub fn Complex.new(re: T, im: T) -> Complex<T> { Complex { re, im } }

// Returns the conjugate, re - im * i.
pub fn Complex.conj(self) -> Complex<T> { Complex(@re, -@im) }

pub fn Complex.is_zero(self) -> Bool { @re == 0 and @im == 0 }

// Every number is exactly one of finite, infinite and NaN. As in C, one infinite part makes it
// infinite even if the other part is NaN, which then means that its direction is unknown.
pub fn Complex.is_finite(self) -> Bool { @re.is_finite() and @im.is_finite() }

pub fn Complex.is_infinite(self) -> Bool { @re.abs() == T.infinity() or @im.abs() == T.infinity() }

pub fn Complex.is_nan(self) -> Bool { not @is_finite() and not @is_infinite() }

// Returns the same number with F64 parts. All of the work is done on those, so that an F32 result
// is only rounded to F32 once.
pub fn Complex.to_f64(self) -> Complex<F64> { Complex(F64(@re), F64(@im)) }

// Returns the nearest number with parts of this type, as in `Complex<F32>.nearest(z)`.
pub fn Complex.nearest(z: Complex<F64>) -> Complex<T> { Complex(T(z.re), T(z.im)) }
