// Rounding never changes the order of two results. The prover only works out ranges for floats
// under 1e60, and these carry a bound through the rest.

pub proof fn sum_grows(a: F64, b: F64, x: F64, y: F64) {
  require a <= x, b <= y, a.is_finite(), b.is_finite(), x.is_finite(), y.is_finite()

  claim a + b <= x + y

  prove a + b <= x + b
}

pub proof fn product_grows(a: F64, b: F64, x: F64, y: F64) {
  require 0 <= a <= x, 0 <= b <= y, x.is_finite(), y.is_finite()

  claim a * b <= x * y

  prove a * b <= x * b
}

pub proof fn quotient_grows(a: F64, b: F64, x: F64, y: F64) {
  require 0 <= a <= x, 0 < y <= b, x.is_finite(), b.is_finite()

  claim a / b <= x / y

  prove a / b <= x / b
}

pub proof fn root_grows(a: F64, x: F64) {
  require 0 <= a <= x

  claim a.sqrt() <= x.sqrt()
}

// Each of these gives a result the range that the same operation gives the ends of its operands'.

pub proof fn product_range(x: F64, low: F64, high: F64, factor: F64) {
  require 0 <= low <= x <= high, 0 <= factor, high.is_finite(), factor.is_finite()

  claim low * factor <= x * factor <= high * factor
}

pub proof fn quotient_range(x: F64, low: F64, high: F64, divisor: F64) {
  require 0 <= low <= x <= high, 0 < divisor, high.is_finite(), divisor.is_finite()

  claim low / divisor <= x / divisor <= high / divisor
}

// Each of these limits the size of a result by the sizes of its operands, whatever their signs.

pub proof fn product_size(x: F64, y: F64, x_size: F64, y_size: F64) {
  require x.abs() <= x_size, y.abs() <= y_size, x_size.is_finite(), y_size.is_finite()

  claim (x * y).abs() <= x_size * y_size

  prove (-x_size) * y == -(x_size * y)
  prove x_size * (-y_size) == -(x_size * y_size)

  if y >= 0 {
    prove -x_size * y <= x * y <= x_size * y
    prove x_size * y <= x_size * y_size
  } else {
    prove x_size * y <= x * y <= -x_size * y
    prove x_size * y >= x_size * -y_size
  }
}

// The last of these is always true, but the prover only sees that for a constant.
pub spec fn can_double(size: F64) -> Bool {
  size.is_finite() and (size + size).is_finite() and -size + -size == -(size + size)
}

pub proof fn sum_size(x: F64, y: F64, size: F64) {
  require x.abs() <= size, y.abs() <= size, can_double(size)

  claim (x + y).abs() <= size + size and (x - y).abs() <= size + size

  sum_grows(-size, -size, x, y)
  sum_grows(x, -y, size, size)
  sum_grows(-size, -size, x, -y)
  prove identical(x - y, x + -y)
}

pub proof fn quotient_size(x: F64, y: F64, x_size: F64, least: F64) {
  require x.abs() <= x_size, 0 < least <= y, x_size.is_finite(), y.is_finite()

  claim (x / y).abs() <= x_size / least

  quotient_grows(x.abs(), y, x_size, least)
}

pub proof fn square_range(x: F64, low: F64) {
  require 0 <= low <= x.abs(), x.is_finite()

  claim low * low <= x * x

  product_grows(low, low, x.abs(), x.abs())
  prove identical(x * x, (-x) * (-x))
}
