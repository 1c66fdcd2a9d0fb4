// Laws about the package. This file is only here for its proofs, and users can't import it.
//
//     1. Arithmetic with integers
//     2. Arithmetic with floats
//     3. Conjugates, square roots and the sides of the cuts
//     4. Polar form, in radians and in degrees
//     5. Clearing noise
//     6. No float or text panics or hangs
//
// A law that needs steps ends by calling a lemma in proofs/, where the files go by subject. What a
// law assumes of Stet's real functions is in proofs/assumed.stet. A few functions in parts/ have
// claims of their own, which these laws build on.
import big
import math { pi }
import ./complex { Arithmetic, Complex, ComplexOver, Degree, Digits, Places, Unit }
import ./parts/real { has_minus_sign }
import ./proofs/assumed

// ---- 1. Arithmetic with integers ----

// A claim's own arithmetic is exact, so these say that a call which returns has lost nothing.
pub proof fn integers_are_exact(z: ComplexOver<Int>, w: ComplexOver<Int>) {
  claim z.add(w).re == z.re + w.re and z.add(w).im == z.im + w.im
  claim z.sub(w).re == z.re - w.re and z.sub(w).im == z.im - w.im
  claim z.mul(w).re == z.re * w.re - z.im * w.im and z.mul(w).im == z.re * w.im + z.im * w.re
  claim z.neg().re == -z.re and z.neg().im == -z.im
  claim z.conj().re == z.re and z.conj().im == -z.im
  claim z.abs_squared() == z.re * z.re + z.im * z.im
}

// Each size of integer has its own `Arithmetic` line, and so needs its own law. The prover won't
// suppose that a product of the narrower ones returns, so a function makes that call.
pub proof fn i8s_are_exact(z: ComplexOver<i8>, w: ComplexOver<i8>) {
  claim z.add(w).re == z.re + w.re and z.add(w).im == z.im + w.im
  claim z.sub(w).re == z.re - w.re and z.sub(w).im == z.im - w.im
  claim z.neg().re == -z.re and z.neg().im == -z.im
  claim z.conj().re == z.re and z.conj().im == -z.im
  claim z.abs_squared() == z.re * z.re + z.im * z.im
}

pub fn multiply_i8s(z: ComplexOver<i8>, w: ComplexOver<i8>) -> ComplexOver<i8> {
  claim result.re == z.re * w.re - z.im * w.im and result.im == z.re * w.im + z.im * w.re

  z.mul(w)
}

pub proof fn i16s_are_exact(z: ComplexOver<i16>, w: ComplexOver<i16>) {
  claim z.add(w).re == z.re + w.re and z.add(w).im == z.im + w.im
  claim z.sub(w).re == z.re - w.re and z.sub(w).im == z.im - w.im
  claim z.neg().re == -z.re and z.neg().im == -z.im
  claim z.conj().re == z.re and z.conj().im == -z.im
  claim z.abs_squared() == z.re * z.re + z.im * z.im
}

pub fn multiply_i16s(z: ComplexOver<i16>, w: ComplexOver<i16>) -> ComplexOver<i16> {
  claim result.re == z.re * w.re - z.im * w.im and result.im == z.re * w.im + z.im * w.re

  z.mul(w)
}

pub proof fn i32s_are_exact(z: ComplexOver<i32>, w: ComplexOver<i32>) {
  claim z.add(w).re == z.re + w.re and z.add(w).im == z.im + w.im
  claim z.sub(w).re == z.re - w.re and z.sub(w).im == z.im - w.im
  claim z.neg().re == -z.re and z.neg().im == -z.im
  claim z.conj().re == z.re and z.conj().im == -z.im
  claim z.abs_squared() == z.re * z.re + z.im * z.im
}

pub fn multiply_i32s(z: ComplexOver<i32>, w: ComplexOver<i32>) -> ComplexOver<i32> {
  claim result.re == z.re * w.re - z.im * w.im and result.im == z.re * w.im + z.im * w.re

  z.mul(w)
}

pub proof fn i128s_are_exact(z: ComplexOver<i128>, w: ComplexOver<i128>) {
  claim z.add(w).re == z.re + w.re and z.add(w).im == z.im + w.im
  claim z.sub(w).re == z.re - w.re and z.sub(w).im == z.im - w.im
  claim z.mul(w).re == z.re * w.re - z.im * w.im and z.mul(w).im == z.re * w.im + z.im * w.re
  claim z.neg().re == -z.re and z.neg().im == -z.im
  claim z.conj().re == z.re and z.conj().im == -z.im
  claim z.abs_squared() == z.re * z.re + z.im * z.im
}

pub proof fn big_integers_are_exact(z: ComplexOver<big.Integer>, w: ComplexOver<big.Integer>) {
  spec (a, b, x, y) = (z.re.value(), z.im.value(), w.re.value(), w.im.value())

  claim z.add(w).re.value() == a + x and z.add(w).im.value() == b + y
  claim z.sub(w).re.value() == a - x and z.sub(w).im.value() == b - y
  claim z.mul(w).re.value() == a * x - b * y and z.mul(w).im.value() == a * y + b * x
  claim z.neg().re.value() == -a and z.neg().im.value() == -b
  claim z.conj().re.value() == a and z.conj().im.value() == -b
  claim z.abs_squared().value() == a * a + b * b
}

// These would catch a slip in a formula that the claims above had copied.
pub proof fn integers_obey_algebra(z: ComplexOver<Int>, w: ComplexOver<Int>, v: ComplexOver<Int>) {
  claim z.add(w).sub(w) == z
  claim z.mul(w) == w.mul(z)
  claim z.mul(w).mul(v) == z.mul(w.mul(v))
  claim z.mul(w.add(v)) == z.mul(w).add(z.mul(v))
  claim z.mul(w).conj() == z.conj().mul(w.conj())
  claim z.mul(z.conj()) == ComplexOver(z.abs_squared(), 0)
  claim z.mul(w).abs_squared() == z.abs_squared() * w.abs_squared()
}

// Parts of up to two billion never overflow an Int.
pub fn use_small_integers(
  z: ComplexOver<Int>,
  w: ComplexOver<Int>,
) -> ([ComplexOver<Int>; 5], Int) {
  require is_small(z.re), is_small(z.im), is_small(w.re), is_small(w.im)

  claim never panics

  ([z.add(w), z.sub(w), z.mul(w), z.neg(), z.conj()], z.abs_squared())
}

fn is_small(n: Int) -> Bool { -2_000_000_000 <= n <= 2_000_000_000 }

// Nor do these overflow the other sizes, so code that always panicked wouldn't pass for exact.
pub fn use_small_parts(i8s: [i8; 4], i16s: [i16; 4], i32s: [i32; 4], i128s: [i128; 4]) {
  require i8s.all(n => -7 <= n <= 7), i16s.all(n => -127 <= n <= 127)
  require i32s.all(n => -32_767 <= n <= 32_767)
  require i128s.all(n => -9_000_000_000_000_000_000 <= n <= 9_000_000_000_000_000_000)

  claim never panics

  use_parts(i8s)
  use_parts(i16s)
  use_parts(i32s)
  use_parts(i128s)
}

inline fn use_parts<T: Arithmetic>(parts: [T; 4]) {
  (z, w) = (ComplexOver(parts[0], parts[1]), ComplexOver(parts[2], parts[3]))
  _ = (z.add(w), z.sub(w), z.mul(w), z.neg(), z.conj(), z.abs_squared())
}

// ---- 2. Arithmetic with floats ----

// Every float's exponent is in this range.
pub type Exponent = Int where -1100 <= it <= 1100

// Whether each part of z is under 2^exponent in size. `frexp` gives the least such exponent.
spec fn is_under_exponent(z: Complex, exponent: Int) -> Bool {
  (z.re == 0 or z.re.frexp().1 <= exponent) and (z.im == 0 or z.im.frexp().1 <= exponent)
}

// The largest float is just under 2^1024, so these leave out only the last few powers of 2.
pub proof fn products_do_not_overflow(
  z: Complex,
  w: Complex,
  z_exponent: Exponent,
  w_exponent: Exponent,
) {
  require assumed.ldexp_scales(), z.is_finite(), w.is_finite()

  claim not (z * w).re.is_nan() and not (z * w).im.is_nan()
  claim if is_under_exponent(z, z_exponent)
      and is_under_exponent(w, w_exponent)
      and z_exponent + w_exponent <= 1022 {
    (z * w).is_finite()
  }

  complex.product_fits(z, w, F64(z_exponent), F64(w_exponent))
  complex.exponents_as_floats(z_exponent, w_exponent)
}

// Whether a part of z is at least half of 2^exponent in size.
spec fn reaches_exponent(z: Complex, exponent: Int) -> Bool {
  (z.re != 0 and z.re.frexp().1 >= exponent) or (z.im != 0 and z.im.frexp().1 >= exponent)
}

pub proof fn quotients_do_not_overflow(
  z: Complex,
  w: Complex,
  z_exponent: Exponent,
  w_exponent: Exponent,
) {
  require assumed.ldexp_scales(), z.is_finite(), w.is_finite()
  require is_under_exponent(z, z_exponent), reaches_exponent(w, w_exponent)

  claim not (z / w).re.is_nan() and not (z / w).im.is_nan()
  claim if z_exponent - w_exponent <= 1019 { (z / w).is_finite() }

  complex.exponents_as_floats(z_exponent, w_exponent)
  complex.quotient_fits(z, w, F64(z_exponent), F64(w_exponent))
}

// A real number has no imaginary zero that could cancel the sign of z's.
spec fn works_by_part<T: Float + Ordered>(x: T, z: Complex<T>) -> Bool {
  identical(x + z, Complex(x + z.re, z.im))
    and identical(z + x, Complex(z.re + x, z.im))
    and identical(x - z, Complex(x - z.re, -z.im))
    and identical(z - x, Complex(z.re - x, z.im))
    and identical(x * z, Complex(x * z.re, x * z.im))
    and identical(z * x, Complex(z.re * x, z.im * x))
    and identical(z / x, Complex(z.re / x, z.im / x))
}

// So the two sides of a cut never end up on the same side. That's only tested for `z / x`, since
// the prover can't move a sign out of a quotient, and it isn't true of `x / z`.
spec fn keeps_sides_apart<T: Float + Ordered>(x: T, z: Complex<T>) -> Bool {
  identical(x + z.conj(), (x + z).conj())
    and identical(z.conj() + x, (z + x).conj())
    and identical(x - z.conj(), (x - z).conj())
    and identical(z.conj() - x, (z - x).conj())
    and identical(x * z.conj(), (x * z).conj())
    and identical(z.conj() * x, (z * x).conj())
}

pub proof fn real_operands_keep_the_side(x: F64, z: Complex<F64>) {
  claim works_by_part(x, z) and keeps_sides_apart(x, z)
  claim identical(x / z, Complex(x, 0.0) / z)
}

pub proof fn real_operands_keep_the_side_in_f32(x: F32, z: Complex<F32>) {
  claim works_by_part(x, z) and keeps_sides_apart(x, z)
  claim identical(x / z, Complex<F32>(x, 0) / z)
}

// Stet rounds the operand before any of our code sees it, and README.md warns of that.
pub proof fn f64_operands_count_as_the_nearest_f32(x: F64, z: Complex<F32>) {
  spec near = F32(x)

  claim identical(x + z, near + z) and identical(z + x, z + near)
  claim identical(x - z, near - z) and identical(z - x, z - near)
  claim identical(x * z, near * z) and identical(z * x, z * near)
  claim identical(x / z, near / z) and identical(z / x, z / near)
}

// So what's proved of a product or a quotient in F64 is true in F32, up to that last rounding.
pub proof fn f32s_are_rounded_once(z: Complex<F32>, w: Complex<F32>) {
  claim identical(z * w, Complex<F32>.nearest(z.to_f64() * w.to_f64()))
  claim identical(z / w, Complex<F32>.nearest(z.to_f64() / w.to_f64()))
  claim identical(z.abs(), F32(z.to_f64().abs())) and identical(z.arg(), F32(z.to_f64().arg()))
}

// ---- 3. Conjugates, square roots and the sides of the cuts ----

// `identical` tells the two zeros apart, so this covers both sides of each cut. A NaN has no sign
// to mirror.
spec fn respects_conjugates<T: Float + Ordered>(z: Complex<T>, w: Complex<T>, n: Int) -> Bool {
  identical(z.conj().reciprocal(), z.reciprocal().conj())
    and identical(z.conj().sqrt(), z.sqrt().conj())
    and identical(z.conj().exp(), z.exp().conj())
    and identical(z.conj().ln(), z.ln().conj())
    and identical(z.conj().sin(), z.sin().conj())
    and identical(z.conj().cos(), z.cos().conj())
    and identical(z.conj().tan(), z.tan().conj())
    and identical(z.conj().sinh(), z.sinh().conj())
    and identical(z.conj().cosh(), z.cosh().conj())
    and identical(z.conj().tanh(), z.tanh().conj())
    and identical(z.conj().asin(), z.asin().conj())
    and identical(z.conj().acos(), z.acos().conj())
    and identical(z.conj().atan(), z.atan().conj())
    and identical(z.conj().asinh(), z.asinh().conj())
    and identical(z.conj().acosh(), z.acosh().conj())
    and identical(z.conj().atanh(), z.atanh().conj())
    and identical(z.conj().powi(n), z.powi(n).conj())
    and identical(z.conj().powf(w.re), z.powf(w.re).conj())
    and identical(z.conj().pow(w.conj()), z.pow(w).conj())
    and if n >= 1 { identical(z.conj().root(n), z.root(n).conj()) }
}

pub proof fn conjugates_are_respected(z: Complex<F64>, w: Complex<F64>, n: Int) {
  require not z.im.is_nan()

  claim respects_conjugates(z, w, n)
}

pub proof fn conjugates_are_respected_in_f32(z: Complex<F32>, w: Complex<F32>, n: Int) {
  require not z.im.is_nan()

  claim respects_conjugates(z, w, n)
}

// Those laws would still hold if a function took the wrong side on both sides. These say which side
// it takes, and that it's the principal value's. Zeros count, since their sign is compared too.
pub proof fn sqrt_is_principal(z: Complex) {
  require assumed.hypot_is_bounded(), z.is_finite()

  claim z.sqrt().is_finite()
  claim not has_minus_sign(z.sqrt().re) and has_minus_sign(z.sqrt().im) == has_minus_sign(z.im)

  // The part that can't be zero isn't, which on the cut is the one that shows the side.
  claim if z.re > 0 { z.sqrt().re > 0 }
  claim if z.re < 0 { z.sqrt().im != 0 }
}

pub proof fn squaring_undoes_sqrt(z: Complex) {
  spec size = max(z.re.abs(), z.im.abs())
  spec square = z.sqrt() * z.sqrt()

  require assumed.hypot_is_bounded(), assumed.hypot_is_accurate(), assumed.ldexp_scales()
  require 1e-18 <= size <= 1e18

  claim (square.re - z.re).abs() <= 1e-13 * size and (square.im - z.im).abs() <= 1e-13 * size

  complex.square_is_near(z)
}

// These have their cuts on the real axis, where it's the imaginary part that jumps.
pub proof fn inverses_are_principal_by_real_cuts(z: Complex) {
  spec is_below = has_minus_sign(z.im)

  require assumed.signs_are_sound(), z.is_finite()

  claim z.asin().re.abs() <= pi / 2 and has_sign(z.asin().im, is_below)
  claim 0 <= z.acos().re <= pi and has_sign(z.acos().im, not is_below)
  claim z.acosh().re >= 0 and z.acosh().im.abs() <= pi and has_sign(z.acosh().im, is_below)
  claim z.atanh().im.abs() <= pi / 2 and has_sign(z.atanh().im, is_below)
}

// These have theirs on the imaginary axis, where it's the real part.
pub proof fn inverses_are_principal_by_imaginary_cuts(z: Complex) {
  spec is_left = has_minus_sign(z.re)

  require assumed.signs_are_sound(), z.is_finite()

  claim z.asinh().im.abs() <= pi / 2 and has_sign(z.asinh().re, is_left)
  claim z.atan().re.abs() <= pi / 2 and has_sign(z.atan().re, is_left)
}

spec fn has_sign(x: F64, is_minus: Bool) -> Bool {
  not x.is_nan() and has_minus_sign(x) == is_minus
}

// ---- 4. Polar form, in radians and in degrees ----

// So a magnitude is never zero unless z is, and it's finite up to half of the largest float.
pub proof fn magnitude_is_near_the_larger_part(z: Complex) {
  spec size = max(z.re.abs(), z.im.abs())

  require assumed.hypot_is_bounded(), z.is_finite()

  claim size <= z.abs() <= 2 * size
}

pub proof fn polar_form_converts_back(z: Complex) {
  spec size = max(z.re.abs(), z.im.abs())
  spec (magnitude, angle) = (z.to_polar().0, z.to_polar().1)
  spec back = Complex.from_polar(magnitude, angle)

  require assumed.hypot_is_bounded(), assumed.sin_and_cos_undo_atan2(), 1e-18 <= size <= 1e18

  claim (back.re - z.re).abs() <= 4e-15 * size and (back.im - z.im).abs() <= 4e-15 * size

  complex.round_trip_is_near(z)
}

pub proof fn angles_are_principal(z: Complex) {
  require assumed.atan2_keeps_quadrants(), not z.re.is_nan(), not z.im.is_nan()

  claim z.arg().abs() <= pi and has_minus_sign(z.arg()) == has_minus_sign(z.im)
  claim if z.re < 0 { z.arg().abs() >= pi / 2 }
  claim if z.re > 0 { z.arg().abs() <= pi / 2 }
  claim z.ln().im.abs() <= pi and has_minus_sign(z.ln().im) == has_minus_sign(z.im)
  claim if z.re < 0 { z.ln().im.abs() >= pi / 2 }
  claim if z.re > 0 { z.ln().im.abs() <= pi / 2 }
}

spec fn mirrors_degrees<T: Float + Ordered>(z: Complex<T>, magnitude: T, angle: T) -> Bool {
  identical(z.conj().arg_degrees(), -z.arg_degrees())
    and identical(
      Complex.from_polar_degrees(magnitude, -angle),
      Complex.from_polar_degrees(magnitude, angle).conj(),
    )
}

pub proof fn opposite_angles_are_conjugates(z: Complex<F64>, magnitude: F64, angle: F64) {
  require not z.im.is_nan(), not angle.is_nan()

  claim mirrors_degrees(z, magnitude, angle)
}

pub proof fn opposite_angles_are_conjugates_in_f32(z: Complex<F32>, magnitude: F32, angle: F32) {
  require not z.im.is_nan(), not angle.is_nan()

  claim mirrors_degrees(z, magnitude, angle)
}

// That would still hold if both sides were wrong. This says which side an angle is on.
pub proof fn degrees_are_principal(z: Complex) {
  require assumed.atan2_keeps_quadrants(), not z.re.is_nan(), not z.im.is_nan()

  claim z.arg_degrees().abs() <= 180 and has_sign(z.arg_degrees(), has_minus_sign(z.im))
  claim if z.re < 0 { z.arg_degrees().abs() >= 90 }
  claim if z.re > 0 { z.arg_degrees().abs() <= 90 }
}

// ---- 5. Clearing noise ----

// What clearing may do to one part of a finite number. It never takes it across a cut.
spec fn is_kept_or_cleared<T: Float + Ordered>(given: T, got: T, tolerance: T, floor: T) -> Bool {
  (identical(got, given) or got == 0)
    and has_minus_sign(F64(got)) == has_minus_sign(F64(given))
    and if given.abs() < floor { got == 0 } else { tolerance > 0 or identical(got, given) }
}

spec fn only_clears<T: Float + Ordered>(z: Complex<T>, tolerance: T, floor: T) -> Bool {
  quiet = z.without_noise(tolerance, floor)
  if not z.is_finite() { return identical(quiet, z) }
  is_kept_or_cleared(z.re, quiet.re, tolerance, floor)
    and is_kept_or_cleared(z.im, quiet.im, tolerance, floor)
}

pub proof fn clearing_only_clears(z: Complex<F64>, tolerance: F64, floor: F64) {
  spec quiet = z.without_noise(tolerance, floor)

  claim only_clears(z, tolerance, floor)
  claim identical(z.conj().without_noise(tolerance, floor), quiet.conj())

  complex.sizes_and_zeros_mirror(z.im)
}

pub proof fn clearing_only_clears_in_f32(z: Complex<F32>, tolerance: F32, floor: F32) {
  spec quiet = z.without_noise(tolerance, floor)

  claim only_clears(z, tolerance, floor)
  claim identical(z.conj().without_noise(tolerance, floor), quiet.conj())

  complex.sizes_and_zeros_mirror(z.im)
}

pub proof fn clearing_again_changes_nothing(z: Complex<F64>, tolerance: F64, floor: F64) {
  spec quiet = z.without_noise(tolerance, floor)

  claim identical(quiet.without_noise(tolerance, floor), quiet)

  complex.clearing_settles(z, tolerance, floor)
}

pub proof fn clearing_again_changes_nothing_in_f32(z: Complex<F32>, tolerance: F32, floor: F32) {
  spec quiet = z.without_noise(tolerance, floor)

  claim identical(quiet.without_noise(tolerance, floor), quiet)

  complex.clearing_settles(z, tolerance, floor)
}

// The harm would be to lose a real signal, and take it for noise.
pub proof fn clearing_keeps_the_signal(z: Complex, tolerance: F64, floor: F64) {
  spec quiet = z.without_noise(tolerance, floor)

  require tolerance <= 0.7

  claim if z.re.abs() >= z.im.abs() and z.re.abs() >= floor { identical(quiet.re, z.re) }
  claim if z.im.abs() >= z.re.abs() and z.im.abs() >= floor { identical(quiet.im, z.im) }
}

// Those would all hold if the tolerance were ignored. This says when it clears a part.
spec fn is_judged_fairly(given: F64, got: F64, z: Complex, tolerance: F64) -> Bool {
  limit = tolerance * (z.re * z.re + z.im * z.im).sqrt()
  if got == 0 {
    given.abs() <= 1.00000000000001 * limit
  } else {
    given.abs() >= 0.99999999999999 * limit
  }
}

pub proof fn clearing_follows_the_tolerance(z: Complex, tolerance: F64) {
  spec quiet = z.without_noise(tolerance)

  require 1e-18 <= max(z.re.abs(), z.im.abs()) <= 1e18, z.is_finite(), 1e-18 <= tolerance <= 1

  claim is_judged_fairly(z.re, quiet.re, z, tolerance)
    and is_judged_fairly(z.im, quiet.im, z, tolerance)

  complex.part_follows_tolerance(z.re, z.im, tolerance)
  complex.part_follows_tolerance(z.im, z.re, tolerance)
}

// ---- 6. No float or text panics or hangs ----

// Calls everything that takes a float, apart from `roots`, whose list could outgrow memory.
fn use_floats<T: Float + Ordered>(z: Complex<T>, w: Complex<T>, n: Int, degree: Degree) {
  _ = (z.is_zero(), z.is_finite(), z.is_infinite(), z.is_nan(), Complex<T>.nearest(z.to_f64()))
  _ = (z + w, z - w, -z, z * w, z / w, z.conj(), z.reciprocal())
  _ = (w.re + z, z + w.re, w.re - z, z - w.re, w.re * z, z * w.re, w.re / z, z / w.re)
  _ = (z.abs(), z.arg(), z.to_polar(), Complex.from_polar(z.re, z.im))
  _ = (z.arg_degrees(), Complex.from_polar_degrees(z.re, z.im))
  _ = z.without_noise(w.re, w.im)
  _ = (z.sqrt(), z.root(degree), z.powi(n), z.powf(w.re), z.pow(w), z.exp(), z.ln())
  _ = (z.sin(), z.cos(), z.tan(), z.sinh(), z.cosh(), z.tanh())
  _ = (z.asin(), z.acos(), z.atan(), z.asinh(), z.acosh(), z.atanh())
}

pub fn use_f64s(z: Complex<F64>, w: Complex<F64>, n: Int, degree: Degree) {
  claim never panics
  claim terminates

  use_floats(z, w, n, degree)
}

pub fn use_f32s(z: Complex<F32>, w: Complex<F32>, n: Int, degree: Degree) {
  claim never panics
  claim terminates

  use_floats(z, w, n, degree)
}

// This covers `roots` too, for a list that's sure to be short enough.
pub fn use_roots(z: Complex<F64>, narrow: Complex<F32>, degree: Degree) {
  require degree <= 1_000_000

  claim never panics
  claim terminates

  _ = (z.roots(degree), narrow.roots(degree))
}

// Reading may refuse a text, but it always gives an answer.
pub fn read_any_text(text: Str) {
  claim never panics
  claim terminates

  _ = Complex<F64>.parse(text) catch _ {}
  _ = Complex<F32>.parse(text) catch _ {}
  _ = ComplexOver<i8>.parse(text) catch _ {}
  _ = ComplexOver<i16>.parse(text) catch _ {}
  _ = ComplexOver<i32>.parse(text) catch _ {}
  _ = ComplexOver<Int>.parse(text) catch _ {}
  _ = ComplexOver<i128>.parse(text) catch _ {}
}

// big splits a long number in halves recursively, and the prover doesn't follow how deep that goes.
pub fn read_any_big_text(text: Str) {
  claim never panics except ["deep recursion"]
  claim terminates

  _ = ComplexOver<big.Integer>.parse(text) catch _ {}
}

// This uses big too, for the exact digits of a float.
pub fn write_any_float(
  z: Complex<F64>,
  narrow: Complex<F32>,
  digits: Digits,
  places: Places,
  unit: Unit,
) {
  claim never panics except ["deep recursion"]
  claim terminates

  _ = (z.rectangular_text(digits, unit), z.polar_text(digits, places))
  _ = (narrow.rectangular_text(digits, unit), narrow.polar_text(digits, places))
}
