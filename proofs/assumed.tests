import ../tests/helpers { edge_grid, edges, samples }

// If an assumption were false, the proofs that rest on it would say nothing.
test "the real functions do what the proofs assume" (seed: u64) {
  for z in edge_grid + samples(seed, 2) + samples(seed, 60) + samples(seed, 1074) {
    (x, y) = (z.re, z.im)
    expect is_bounded_hypot(x, y, x.hypot(y)) and is_accurate_hypot(x, y, x.hypot(y))
    expect is_in_quadrant(y, x, y.atan2(x))
    expect has_sign_of(x, x.asinh()) and is_principal_atan(x, x.atan())
    expect is_positive_above_one(x, x.ln())

    angle = y.atan2(x)
    expect is_direction_of(x, y, x.hypot(y), angle.cos_full_range(), angle.sin_full_range())
  }
}

test "ldexp does what the proofs assume" (seed: u64) {
  drawn = samples(seed, 0).first_items(4).map(z => z.re)
  for x in edges + drawn + [(1.0).nextafter(0), (-1.0).nextafter(0)] {
    for n in -1100..=1100 { expect is_scaled(x, n, x.ldexp(n)) }
    for n in [Int.min_value(), -5000, 5000, Int.max_value()] { expect is_scaled(x, n, x.ldexp(n)) }
  }
}
