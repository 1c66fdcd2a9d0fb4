// Clearing away rounding noise, which no other function does by itself.

part of complex

// A tolerance below this may be compared with a subnormal ratio, which has lost digits.
const tiny_tolerance = 1e-300

// Returns the number with zero for each part whose size is less than `tolerance` times the
// magnitude, or less than `floor`. Either clears nothing if it's zero, negative or NaN, and a
// number that isn't finite is unchanged. A cleared part keeps its sign, and so its side of a cut.
//
//     Complex.from_polar(230.0, pi / 2).without_noise(1e-12)  // 0+230i
//     Complex(3e-14, 3e-14).without_noise(1e-12, floor: 1e-9)  // 0+0i
pub fn Complex.without_noise(self, tolerance: T, floor: T = 0) -> Complex<T> {
  if not @is_finite() { return self }
  Complex(cleared(@re, @im, tolerance, floor), cleared(@im, @re, tolerance, floor))
}

fn cleared<T: Float + Ordered>(value: T, other: T, tolerance: T, floor: T) -> T {
  is_noise =
    value.abs() < floor or is_negligible(F64(value.abs()), F64(other.abs()), F64(tolerance))

  // The value is finite, so multiplying by 0 gives a zero of its sign, on the same side of a cut.
  if is_noise { value * 0 } else { value }
}

// Whether size < tolerance * hypot(size, other_size). That magnitude could overflow, and that
// product could vanish, so both sides are measured in units of the larger part.
fn is_negligible(size: F64, other_size: F64, tolerance: F64) -> Bool {
  claim if are_sizes(size, other_size) { is_sound_verdict(size, other_size, tolerance, result) }

  proof ratios_are_bounded(size, other_size, tolerance)
  if size == 0 or not (tolerance > 0) { return false }

  // Beside a part that's this much smaller, the other is the whole magnitude.
  if tolerance < tiny_tolerance { return size / tolerance < other_size }

  larger = max(size, other_size)
  slope = min(size, other_size) / larger
  size / larger < tolerance * (1 + slope * slope).sqrt()
}
