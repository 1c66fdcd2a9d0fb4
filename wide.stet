// Floats whose exponent has no limit. A formula that's worked out in these rounds just as it does
// in F64s, but none of its steps can overflow or underflow.
//
// This module is private. It isn't in parts/ because a module's parts have to be in or below its
// folder, and its proofs are in proofs/ with all the others.

part proofs/wide_range

import ./complex { Arithmetic }
import ./parts/real { two_to_the_54 }
import ./proofs/assumed
import ./proofs/lemmas

// The finite number fraction * 2^exponent, where the fraction is zero or has a magnitude from 0.5
// to 1. The exponent is a whole number, and is a float because a large power would overflow an Int.
pub type Wide { fraction: F64, exponent: F64 }

// A shift by this many bits takes any fraction to zero or infinity, so no longer one is needed.
const longest_shift = 1100

// x has to be finite.
pub fn Wide.new(x: F64) -> Wide { normalized(x, 0) }

// Returns the nearest F64, which may be zero or infinite.
pub fn Wide.to_f64(self) -> F64 { shifted(@fraction, @exponent) }

// The divisor mustn't be zero.
pub fn Wide.div(self, divisor: Wide) -> Wide {
  normalized(@fraction / divisor.fraction, @exponent - divisor.exponent)
}

pub Wide is Arithmetic {
  fn add(self, other: Wide) -> Wide {
    // A zero's exponent means nothing, so it mustn't set the scale.
    exponent = if @fraction == 0 {
      other.exponent
    } else if other.fraction == 0 {
      @exponent
    } else {
      max(@exponent, other.exponent)
    }

    left = shifted(@fraction, @exponent - exponent)
    right = shifted(other.fraction, other.exponent - exponent)
    normalized(left + right, exponent)
  }

  fn sub(self, other: Wide) -> Wide { @add(other.neg()) }

  fn mul(self, other: Wide) -> Wide {
    normalized(@fraction * other.fraction, @exponent + other.exponent)
  }

  fn neg(self) -> Wide { Wide { fraction: -@fraction, exponent: @exponent } }
}

fn normalized(x: F64, exponent: F64) -> Wide {
  (fraction, shift) = x.frexp()
  Wide { fraction, exponent: exponent + F64(shift) }
}

fn shifted(fraction: F64, exponent: F64) -> F64 {
  fraction.ldexp(exponent.to_int_clamped(-longest_shift, longest_shift))
}
