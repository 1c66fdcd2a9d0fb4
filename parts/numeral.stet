// Writes a float's size to a chosen precision. It's rounded from its exact value, since the
// shortest digits that identify it are already rounded: 2.675 is really 2.67499999999999982...
import big

// The number 0.digits * 10^point. The digits don't start or end with 0, and so zero has none.
type Numeral { digits: Text, point: Int }

const zero = Numeral { digits: "", point: 0 }
const hidden_bit: u64 = 1 << 52

// Returns |x| to this many significant digits.
pub fn to_digits(x: F64, count: Int) -> Text { written(x, exact => exact.rounded(count)) }

// Returns |x| to this many decimal places.
pub fn to_places(x: F64, places: Int) -> Text {
  written(x, exact => exact.rounded(exact.point + places))
}

fn written(x: F64, round: pure fn(Numeral) -> Numeral) -> Text {
  if x.is_finite() { round(exact_size(x)).laid_out() } else { "{x.abs()}" }
}

// Returns every digit of |x|, which has to be finite. There are at most 767.
fn exact_size(x: F64) -> Numeral {
  if x == 0 { return zero }

  // |x| is mantissa * 2^shift. A subnormal number has no hidden bit.
  (biased_exponent, fraction) = (Int((x.bits() >> 52) & 0x7ff), x.bits() % hidden_bit)
  mantissa = big.Nat.from_u64(if biased_exponent == 0 { fraction } else { hidden_bit + fraction })
  shift = max(biased_exponent, 1) - 1075

  // Halving is the same as multiplying by 5 and moving the point.
  scaled = if shift >= 0 {
    mantissa.shl(shift)
  } else {
    mantissa.mul(big.Nat.from_u64(5).pow(-shift))
  }

  digits = scaled.decimal()
  Numeral { digits: digits.trim_end_chars("0"), point: digits.size + min(shift, 0) }
}

// Rounds to the first `count` digits, with ties away from zero.
fn Numeral.rounded(self, count: Int) -> Numeral {
  if count >= @digits.size { return self }
  if count < 0 { return zero }
  kept = @digits.first_bytes(count)
  if @digits[count] < '5' {
    return Numeral { digits: kept.trim_end_chars("0"), point: @point }
  }

  // The carry turns each 9 at the end into a 0, and stops at the digit before them.
  var head = kept.trim_end_chars("9")
  last = head.next_back() else return Numeral { digits: "1", point: @point + 1 }
  Numeral { digits: "{head}{Int(last) - Int('0') + 1}", point: @point }
}

// Lays the number out as a float prints, with an exponent only below 1e-6 or from 1e21 up.
fn Numeral.laid_out(self) -> Text {
  if @digits.is_empty() { return "0" }
  exponent = @point - 1
  if exponent < -6 { return "{with_point(@digits, 1)}e{exponent}" }
  if exponent >= 21 { return "{with_point(@digits, 1)}e+{exponent}" }
  with_point(@digits, @point)
}

// Returns 0.digits * 10^point, with no exponent.
fn with_point(digits: Str, point: Int) -> Text {
  if point <= 0 { return "0.{"0".repeat(-point)}{digits}" }
  if point >= digits.size { return digits.pad_end(point, '0') }
  "{digits.first_bytes(point)}.{digits.last_bytes(digits.size - point)}"
}
