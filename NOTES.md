# Notes

## Open questions about the spec
- **Should `x / z`, for a real x, keep the side of a cut?** It doesn't always, which falls short of
  rule 5: `(-1 / z).sqrt()` is the same for 2 + 0i and 2 - 0i. Stet turns x into x + 0i before the
  package sees it, so a mend would also make (2 + 0i) / (1 + 0i) into 2 - 0i, across `asin`'s cut.
  We kept the usual formula's zeros. `x * z.reciprocal()` does keep the side.
- **Does rule 2 cover each part of a power?** We took it to be about the number as a whole, as
  README.md's accuracy is. So `powf` and `pow` can lose a part that's far smaller than the other:
  (1e200 + 1e-200i)^1.5 has an imaginary part of 0, and not 1.5e-100.
- **Is it one type or two?** Stet gives operators only to records of floats. So floats get
  `Complex`, with `+ - * /` and all of the functions, and every other numeric type gets
  `ComplexOver`, with named methods. One type for both would have cost floats their operators.
- **Is a user's own float type "floating-point"?** We took that to mean F32 and F64, the only types
  that Stet counts as real floats. Any other gets the arithmetic of `ComplexOver`.

## Rules that must always hold
1. With integers or exact fractions, my sums, differences, products and conjugates are exact. They
   never wrap or round.
2. If my inputs are finite and the answer fits in a float, I get that answer. Nothing overflows or
   vanishes on the way to a magnitude, a product, a quotient or a function's value.
3. Going to polar form and back, or squaring a square root, gives me my number again, up to rounding
   relative to its magnitude.
4. I always get the principal value.
5. On a branch cut, the sign of my zero picks the side. A function of a conjugate is the conjugate
   of the function.
6. No float crashes my program, not even a zero, an infinity or a NaN.

## Other rules
- Unsigned integers and Decimals can't be parts as they are. The first have no negatives, and the
  second can't be multiplied together.
- A `Complex` prints as `3+4i`, and shows the sign of a zero. `==` compares parts as floats do, so it
  ignores that sign, and a NaN equals nothing.
- `roots` goes counterclockwise from the principal root. A degree has to be at least 1.
- `from_polar` takes a negative magnitude, which points the opposite way.
