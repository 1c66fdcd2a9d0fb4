// What some of the proofs assume of Stet's real functions, which the prover can't see inside. Each
// rule is an ordinary function, so that assumed.tests can try it on the real thing.
import math { pi }
import ../parts/real { has_minus_sign }

pub spec fn hypot_is_bounded() -> Bool {
  every x: F64, y: F64 { is_bounded_hypot(x, y, x.hypot(y)) }
}

pub spec fn hypot_is_accurate() -> Bool {
  every x: F64, y: F64 { is_accurate_hypot(x, y, x.hypot(y)) }
}

pub spec fn atan2_keeps_quadrants() -> Bool {
  every y: F64, x: F64 { is_in_quadrant(y, x, y.atan2(x)) }
}

pub spec fn inverses_keep_signs() -> Bool {
  (every x: F64 { has_sign_of(x, x.asinh()) })
    and (every x: F64 { is_principal_atan(x, x.atan()) })
    and (every x: F64 { is_positive_above_one(x, x.ln()) })
}

pub spec fn sin_and_cos_undo_atan2() -> Bool {
  every x: F64, y: F64 {
    is_direction_of(x, y, x.hypot(y), y.atan2(x).cos_full_range(), y.atan2(x).sin_full_range())
  }
}

pub spec fn ldexp_scales() -> Bool {
  every x: F64, n: Int { is_scaled(x, n, x.ldexp(n)) }
}

pub spec fn signs_are_sound() -> Bool {
  hypot_is_bounded() and atan2_keeps_quadrants() and inverses_keep_signs()
}

fn is_bounded_hypot(x: F64, y: F64, length: F64) -> Bool {
  size = max(x.abs(), y.abs())
  not x.is_finite() or not y.is_finite() or size <= length <= 2 * size
}

fn is_accurate_hypot(x: F64, y: F64, length: F64) -> Bool {
  not (1e-18 <= length <= 2e18)
    or (length * length - (x * x + y * y)).abs() <= 1e-15 * (length * length)
}

fn is_in_quadrant(y: F64, x: F64, angle: F64) -> Bool {
  if x.is_nan() or y.is_nan() { return angle.is_nan() }
  if has_minus_sign(angle) != has_minus_sign(y) { return false }
  if has_minus_sign(x) { pi / 2 <= angle.abs() <= pi } else { angle.abs() <= pi / 2 }
}

fn has_sign_of(x: F64, value: F64) -> Bool {
  x.is_nan() or (not value.is_nan() and has_minus_sign(value) == has_minus_sign(x))
}

fn is_principal_atan(x: F64, angle: F64) -> Bool {
  x.is_nan() or (has_sign_of(x, angle) and angle.abs() <= pi / 2)
}

fn is_positive_above_one(x: F64, logarithm: F64) -> Bool { not (x > 1) or logarithm > 0 }

fn is_direction_of(x: F64, y: F64, length: F64, cos: F64, sin: F64) -> Bool {
  not (1e-18 <= length <= 2e18)
    or ((cos - x / length).abs() <= 1e-15 and (sin - y / length).abs() <= 1e-15)
}

fn is_scaled(x: F64, n: Int, scaled: F64) -> Bool {
  if not (x.abs() < 1) { return true }
  if x == 0 or n == 0 { return scaled == x }
  if n <= -300 and not (scaled.abs() <= 1e-90) { return false }
  if n < 0 {
    return scaled.abs() <= x.abs() and not (x > 0 and scaled < 0)
  }

  if n <= 1024 { scaled.is_finite() } else { not scaled.is_nan() }
}
