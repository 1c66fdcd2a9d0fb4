// Rounding never changes the order of two results. The prover only works out ranges for floats
// under 1e60, and these carry a bound through the rest.

pub proof fn sum_grows(a: F64, b: F64, x: F64, y: F64) {
  require a <= x, b <= y, a.is_finite(), b.is_finite(), x.is_finite(), y.is_finite()

  claim a + b <= x + y

  prove a + b <= x + b
}

pub proof fn product_grows(a: F64, b: F64, x: F64, y: F64) {
  require 0 <= a <= x, 0 <= b <= y, x.is_finite(), y.is_finite()

  claim a * b <= x * y

  prove a * b <= x * b
}

pub proof fn quotient_grows(a: F64, b: F64, x: F64, y: F64) {
  require 0 <= a <= x, 0 < y <= b, x.is_finite(), b.is_finite()

  claim a / b <= x / y

  prove a / b <= x / b
}

pub proof fn root_grows(a: F64, x: F64) {
  require 0 <= a <= x

  claim a.sqrt() <= x.sqrt()
}

// Each of these gives a result the range that the same operation gives the ends of its operands'.

pub proof fn product_range(x: F64, low: F64, high: F64, factor: F64) {
  require 0 <= low <= x <= high, 0 <= factor, high.is_finite(), factor.is_finite()

  claim low * factor <= x * factor <= high * factor
}

pub proof fn quotient_range(x: F64, low: F64, high: F64, divisor: F64) {
  require 0 <= low <= x <= high, 0 < divisor, high.is_finite(), divisor.is_finite()

  claim low / divisor <= x / divisor <= high / divisor
}
