# Notes

## Open questions about the spec
- **Should `x / z`, for a real x, keep the side of a cut?** It doesn't always, which falls short of
  rule 5: `(-1 / z).sqrt()` is the same for 2 + 0i and 2 - 0i. Stet turns x into x + 0i before the
  package sees it, so a mend would also make (2 + 0i) / (1 + 0i) into 2 - 0i, across `asin`'s cut.
  We kept the usual formula's zeros. `x * z.reciprocal()` does keep the side.
- **Does rule 2 cover each part of a power or a root?** We took it to be about the number as a whole,
  as README.md's accuracy is. So with an exponent that isn't real, `pow` can get a much smaller part
  wrong: (-1 + 1e-20i)^(0.5 + 1e-30i) has a real part of 6e-17, and not 5e-21. `powf` and the roots
  lose a part of z that's over 1e308 times smaller than the other: (1e200 + 1e-200i)^1.5 has an
  imaginary part of 0, and not 1.5e-100. And `asin`, `acos`, `asinh` and `acosh` can round a part
  that's about the smallest float to 0. Keeping every part would take slower, wider arithmetic.
- **Does rule 2 cover exponents above 1e12?** We took it not to, since a change in the last digit of
  the base can then change the whole answer. (0.28 + 0.96i)^(2^62) has a magnitude of 4e-54, and
  `powi` gives 1e-17. The other choice is to work with more digits than an F64 has.
- **Which types does "any numeric type" take in?** Not unsigned integers or Decimals (see below).
  And a fraction from another package, such as Stet's extra/ratio, has to be wrapped by its user,
  since only that package or this one could give it a line for `Arithmetic`.
- **Should an integer product that fits always return?** Today it panics if a step overflows, as
  (12 + 5i)^2 does in i8, though that's 119 + 120i. The other choice is to work in a wider type.
- **Is it one type or two?** Stet gives operators only to records of floats. So floats get
  `Complex`, with `+ - * /` and all of the functions, and every other numeric type gets
  `ComplexOver`, with named methods. One type for both would have cost floats their operators.
- **Is a user's own float type "floating-point"?** We took that to mean F32 and F64, the only types
  that Stet counts as real floats. Any other gets the arithmetic of `ComplexOver`.

## Rules that must always hold
1. With integers or exact fractions, my sums, differences, products and conjugates are exact. They
   never wrap or round.
2. If my inputs are finite and the answer fits in a float, I get that answer. Nothing overflows or
   vanishes on the way to a magnitude, a product, a quotient or a function's value.
3. Going to polar form and back, or squaring a square root, gives me my number again, up to rounding
   relative to its magnitude.
4. I always get the principal value.
5. On a branch cut, the sign of my zero picks the side. A function of a conjugate is the conjugate
   of the function.
6. No float crashes my program, not even a zero, an infinity or a NaN.

## Other rules
- Unsigned integers and Decimals can't be parts as they are. The first have no negatives, and the
  second can't be multiplied together.
- A `Complex` prints as `3+4i`, and shows the sign of a zero. `==` compares parts as floats do, so it
  ignores that sign, and a NaN equals nothing.
- `roots` goes counterclockwise from the principal root. A degree has to be at least 1.
- `from_polar` takes a negative magnitude, which points the opposite way.
