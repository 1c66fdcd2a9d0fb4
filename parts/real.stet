// Helpers on real numbers.

pub const infinity: F64 = F64.infinity()
pub const nan: F64 = F64.nan()
pub const ln_2 = 0.6931471805599453

// Multiplying by this is exact, and takes any subnormal number into the normal range.
pub const two_to_the_54: F64 = (1.0).ldexp(54)

// e to this power is well short of overflowing.
pub const safe_exponent: F64 = 700

// Unlike `x < 0`, this is true of -0.0. It's false of every NaN.
pub fn has_minus_sign(x: F64) -> Bool { (x.bits() >> 63) == 1 }

// Whether x is 0.0 or more, and not -0.0.
pub spec fn is_plus(x: F64) -> Bool { x >= 0 and not has_minus_sign(x) }

// Whether x is from 0.0 to the limit, and not -0.0.
pub spec fn is_up_to(x: F64, limit: F64) -> Bool { is_plus(x) and x <= limit }

// Returns x * factor, but zero if x is zero, even when the factor is infinite or NaN.
pub fn times_keeping_zero(x: F64, factor: F64) -> F64 {
  x * if x == 0 { (1.0).copysign(factor) } else { factor }
}

// Returns factor * scale * e^x, for an x above `safe_exponent`, without overflowing unless the
// result does. The factor may be subnormal, so that can be as late as x = 1455, and scaling the
// factor first could lose its digits.
pub fn times_exp(factor: F64, x: F64, scale: F64 = 1) -> F64 {
  step = safe_exponent.exp()
  head = factor * (scale * step)
  rest = x - safe_exponent
  if rest <= safe_exponent { return head * rest.exp() }
  times_keeping_zero(head * step, (rest - safe_exponent).exp())
}

// Returns x^2 + y^2 - 1, with all of its digits even when (x, y) is next to the unit circle. The
// squares mustn't overflow.
pub fn squares_minus_one(x: F64, y: F64) -> F64 {
  (larger, larger_error) = exact_square(max(x.abs(), y.abs()))
  (smaller, smaller_error) = exact_square(min(x.abs(), y.abs()))
  (error, remainder) = exact_sum(larger_error, smaller_error)

  // Near the circle, each step here is exact, since its operands are within a factor of 2.
  rough = if larger >= 0.5 { (larger - 1) + smaller } else { (larger - 0.5) + (smaller - 0.5) }
  (rough + error) + remainder
}

// Each of these returns the rounded result, and what the rounding left out.
fn exact_square(x: F64) -> (F64, F64) { (x * x, x.mul_add(x, -(x * x))) }

fn exact_sum(x: F64, y: F64) -> (F64, F64) {
  sum = x + y
  y_part = sum - x
  (sum, (x - (sum - y_part)) + (y - y_part))
}
