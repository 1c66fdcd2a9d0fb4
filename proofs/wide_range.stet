// No step in Wides overflows or vanishes. These lemmas follow the exponent through each operation.
// It's a float, so each limit leaves a hundredth to spare for what the prover fears it rounds.

part of wide

// Whether the fraction is as the type describes, with an exponent that's at most `range` from 0.
pub spec fn Wide.is_sound(self, range: F64) -> Bool {
  (@fraction == 0 or 0.5 <= @fraction.abs() < 1) and -range <= @exponent <= range
}

pub spec fn Wide.is_zero(self) -> Bool { @fraction == 0 }

pub spec fn Wide.is_positive(self) -> Bool { @fraction > 0 }

// Whether the magnitude is under 2^limit.
pub spec fn Wide.is_under(self, limit: F64) -> Bool { @fraction == 0 or @exponent <= limit }

// Whether the magnitude is at least half of 2^limit.
pub spec fn Wide.reaches(self, limit: F64) -> Bool { @fraction != 0 and @exponent >= limit }

pub spec fn larger_exponent(x: Wide, y: Wide) -> F64 {
  if x.is_zero() {
    y.exponent
  } else if y.is_zero() {
    x.exponent
  } else {
    max(x.exponent, y.exponent)
  }
}

pub proof fn new_range(x: F64) {
  spec exponent = F64(x.frexp().1)

  require x.is_finite()

  claim Wide(x).is_sound(1101) and Wide(x).is_under(exponent) and Wide(x).is_zero() == (x == 0)
  claim x == 0 or Wide(x).reaches(exponent)

  prove x == 0 or 0.5 <= x.frexp().0.abs() < 1
}

pub proof fn small_range(x: F64) {
  require x.abs() <= 1e29

  claim Wide(x).is_sound(1101) and Wide(x).is_under(100)
  claim if x.abs() < 1e-150 { Wide(x).is_under(-490) }

  new_range(x)

  // As in `split_range`, the prover needs the size of a subnormal that has been scaled.
  if x.abs() < 1e-300 { lemmas.product_size(x, two_to_the_54, 1e-300, two_to_the_54) }
}

pub proof fn negation_range(x: Wide, range: F64, limit: F64) {
  claim x.neg().is_sound(range) == x.is_sound(range)
    and x.neg().is_under(limit) == x.is_under(limit)
}

pub proof fn product_range(x: Wide, y: Wide, x_limit: F64, y_limit: F64) {
  require x.is_sound(1101), y.is_sound(1101), x_limit.abs() <= 1101, y_limit.abs() <= 1101

  claim x.mul(y).is_sound(2300) and x.mul(y).is_zero() == (x.is_zero() or y.is_zero())
  claim if x.is_under(x_limit) and y.is_under(y_limit) {
    x.mul(y).is_under(x_limit + y_limit + 0.01)
  }

  claim if x.reaches(x_limit) and y.reaches(y_limit) { x.mul(y).reaches(x_limit + y_limit - 1.01) }
  claim if identical(x, y) and not x.is_zero() { x.mul(y).is_positive() }

  spec fraction = x.fraction * y.fraction
  prove fraction.abs() <= x.fraction.abs()
  prove (fraction == 0) == (x.is_zero() or y.is_zero())
  prove fraction == 0 or 0.25 <= fraction.abs()
  prove if identical(x, y) { fraction >= 0 }
  split_range(fraction)
}

pub proof fn sum_range(x: Wide, y: Wide, limit: F64) {
  require assumed.ldexp_scales(), x.is_sound(2300), y.is_sound(2300), limit.abs() <= 2300

  claim x.add(y).is_sound(3500)
  claim if x.is_under(limit) and y.is_under(limit) { x.add(y).is_under(limit + 2.01) }
  claim if (x.is_zero() or x.is_positive())
      and (y.is_zero() or y.is_positive())
      and (x.reaches(limit) or y.reaches(limit)) {
    x.add(y).reaches(limit - 0.01)
  }

  spec exponent = larger_exponent(x, y)
  spec left = shifted(x.fraction, x.exponent - exponent)
  spec right = shifted(y.fraction, y.exponent - exponent)
  aligned_range(x, exponent)
  aligned_range(y, exponent)
  prove (left + right).abs() <= 2
  split_range(left + right)
  prove identical(x.add(y), normalized(left + right, exponent))
  normalized_range(left + right, exponent)
  prove if x.is_zero() and y.is_zero() { left + right == 0 }
  prove if exponent <= limit { exponent + 2 <= limit + 2.01 }
}

proof fn normalized_range(x: F64, exponent: F64) {
  require x.abs() <= 2, exponent.abs() <= 2300

  claim normalized(x, exponent).is_sound(3500)
  claim normalized(x, exponent).is_under(exponent + 2)
    and (x == 0) == normalized(x, exponent).is_zero()
  claim if x >= 0.5 { normalized(x, exponent).reaches(exponent) }

  split_range(x)
}

proof fn aligned_range(x: Wide, exponent: F64) {
  spec aligned = shifted(x.fraction, x.exponent - exponent)

  require assumed.ldexp_scales(), x.is_sound(2300), x.is_under(exponent), exponent.abs() <= 2300

  claim aligned.abs() < 1 and if x.fraction >= 0 { aligned >= 0 }
  claim if x.is_zero() or x.exponent == exponent { aligned == x.fraction }

  spec shift = (x.exponent - exponent).to_int_clamped(-longest_shift, longest_shift)
  prove x.is_zero() or shift <= 0
  prove if x.exponent == exponent { shift == 0 }
}

pub proof fn quotient_range(x: Wide, y: Wide, x_limit: F64, y_limit: F64) {
  require x.is_sound(3500), y.is_sound(3500), x_limit.abs() <= 3500, y_limit.abs() <= 3500
  require x.is_under(x_limit), y.reaches(y_limit)

  claim x.div(y).is_sound(8200) and x.div(y).is_zero() == x.is_zero()
  claim x.div(y).is_under(x_limit - y_limit + 2.01)

  spec fraction = x.fraction / y.fraction
  prove fraction.abs() <= 3 and (fraction == 0) == x.is_zero()
  split_range(fraction)
}

pub proof fn to_f64_range(x: Wide) {
  require assumed.ldexp_scales(), x.is_sound(8200)

  claim not x.to_f64().is_nan() and if x.is_under(1024.5) { x.to_f64().is_finite() }
  claim if x.is_under(-301) { x.to_f64().abs() <= 1e-90 }

  prove if x.exponent <= -301 {
    x.exponent.to_int_clamped(-longest_shift, longest_shift) <= -300
  }

  prove if x.exponent <= 1024.5 {
    x.exponent.to_int_clamped(-longest_shift, longest_shift) <= 1024
  }
}

proof fn split_range(x: F64) {
  spec (fraction, shift) = (x.frexp().0, x.frexp().1)

  require x.abs() <= 3

  claim if x == 0 { fraction == 0 and shift == 0 } else { 0.5 <= fraction.abs() < 1 }
  claim if x >= 0.25 { fraction > 0 }
  claim shift <= 2
  claim if x.abs() < 1 { shift <= 0 }
  claim if x.abs() >= 0.25 { shift >= -1 }
  claim if x.abs() >= 0.5 { shift >= 0 }

  // The prover needs to know the size of a subnormal that has been scaled into the normal range.
  if x.abs() < 1e-300 {
    lemmas.product_size(x, two_to_the_54, 1e-300, two_to_the_54)
    prove (x * two_to_the_54).abs() < 0.5
  }
}
