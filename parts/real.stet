// Helpers on real numbers.

pub const infinity: F64 = F64.infinity()
pub const nan: F64 = F64.nan()

// Unlike `x < 0`, this is true of -0.0. It's false of every NaN.
pub fn has_minus_sign(x: F64) -> Bool { (x.bits() >> 63) == 1 }

// Returns x * factor, but zero if x is zero, even when the factor is infinite or NaN.
pub fn times_keeping_zero(x: F64, factor: F64) -> F64 {
  x * if x == 0 { (1.0).copysign(factor) } else { factor }
}
