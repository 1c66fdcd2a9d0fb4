// A root or a real power that lands on or beside an axis is compared, part by part, with one that
// comes from products and square roots, which never use an angle.
import complex { Complex }
import random
import ./helpers { c, have_same_sign, is_same, samples }

// Returns numbers on and just beside each half of each axis, on both sides of it.
fn beside_axes(seed: u64) -> List<Complex> {
  var rng = random.new(seed), drawn = List<Complex>()
  size = 0.5 + 2 * rng.float()
  for small in [0.0, (1 + rng.float()).ldexp(-20 - rng.below(60)), (1 + rng.float()).ldexp(-700)] {
    for (x, y) in [(size, small), (size, -small), (-size, small), (-size, -small)] {
      drawn.extend([c(x, y), c(y, x)])
    }
  }

  drawn
}

// Whether each part has the expected sign, even if it's a zero, and 12 of its digits.
fn parts_agree(z: Complex, expected: Complex) -> Bool {
  [(z.re, expected.re), (z.im, expected.im)].all(((part, right)) => {
    have_same_sign(part, right) and part.is_near(right, 1e-12 * right.abs())
  })
}

test "a real power has both of its parts" (seed: u64, pick: i8) {
  n = 3 * Int(pick) + 1
  for z in beside_axes(seed) {
    expect parts_agree(z.powf(F64(n)), z.powi(n))

    // The root of a number beside the imaginary axis is too near a diagonal to keep its digits.
    if z.re.abs() > z.im.abs() { expect parts_agree(z.powf(F64(n) / 2), z.sqrt().powi(n)) }
  }
}

test "a root beside an axis gives back both parts of the original" (seed: u64, pick: u8) {
  degree = 1 + Int(pick) % 24
  for z in beside_axes(seed) {
    for root in z.roots(degree) {
      if min(root.re.abs(), root.im.abs()) < 1e-4 { expect parts_agree(root.powi(degree), z) }
    }
  }
}

test "the roots of a conjugate are the conjugates of the roots" (seed: u64, pick: u8) {
  degree = 1 + Int(pick) % 24
  for z in beside_axes(seed) + samples(seed, 900) + [c(3, 3), c(-3, 3), c(0, 0), c(-0.0, 0)] {
    mirrored = z.conj().roots(degree)
    for k, root in z.roots(degree) { expect is_same(mirrored[(degree - k) % degree], root.conj()) }
  }
}
