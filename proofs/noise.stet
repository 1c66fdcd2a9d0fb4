// The steps of the proofs about clearing noise.

part of complex

spec fn are_sizes(a: F64, b: F64) -> Bool { a >= 0 and b >= 0 and a.is_finite() and b.is_finite() }

// A tolerance above 1 clears everything, and no other clears a part that's alone. So a part that
// outlasts one clearing outlasts the next.
spec fn is_sound_verdict(size: F64, other_size: F64, tolerance: F64, is_cleared: Bool) -> Bool {
  if not is_cleared { return size == 0 or not (tolerance > 1) }
  tolerance > 0
    and if size >= other_size { tolerance > 0.7 }
    and if other_size == 0 { tolerance > 1 }
}

proof fn ratios_are_bounded(size: F64, other_size: F64, tolerance: F64) {
  spec larger = max(size, other_size)
  spec slope = min(size, other_size) / larger
  spec stretch = (1 + slope * slope).sqrt()

  claim if are_sizes(size, other_size) and size > 0 {
    size / larger <= 1
      and if size >= other_size { size / larger == 1 }
      and if tolerance > 1 { tolerance * stretch > 1 }
      and if 0 < tolerance <= 0.7 { tolerance * stretch <= 1 and size / tolerance >= size }
      and if other_size == 0 and tolerance > 0 { tolerance * stretch == tolerance }
  }

  if not are_sizes(size, other_size) or size == 0 { return }
  prove larger / larger == 1
  lemmas.quotient_grows(size, larger, larger, larger)
  lemmas.quotient_grows(min(size, other_size), larger, larger, larger)
  prove 0 <= slope <= 1
  prove 1 <= 1 + slope * slope <= 2
  prove 1 <= stretch <= 1.42
  prove if other_size == 0 { slope == 0 and stretch == 1 }
  if 0 < tolerance <= 0.7 { lemmas.quotient_grows(size, 1, size, tolerance) }
}
