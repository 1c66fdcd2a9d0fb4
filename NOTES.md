# Notes

## Open questions about the spec
- **Does the rule for a diagonal's powers cover a part that underflows?** We took it to be about the
  part that's exactly zero, since the input settles the other's sign. So (1e-200 + 1e-200i)^4, which
  is -4e-800, is -0 + 0i, and its angle is still π.

## Rules that must always hold
1. With integers or exact fractions, my sums, differences, products and conjugates are exact. They
   never wrap or round.
   - A fixed-size integer panics if a step overflows, even if the result fits. (12 + 5i)^2 does in
     i8, though that's 119 + 120i.
   - Unsigned integers and Decimals can't be parts as they are. The first have no negatives, and the
     second can't be multiplied together. A fraction from another package, such as Stet's
     extra/ratio, has to be wrapped by its user.
2. If my inputs are finite and the answer fits in a float, I get that answer. Nothing overflows or
   vanishes on the way to a magnitude, a product, a quotient or a function's value.
   - This is about `Complex`, the type for floats. A `ComplexOver` uses its parts' own arithmetic,
     so with float parts a step can overflow or vanish. In F32, 2e19 + 8e18i times itself has a real
     part of infinity there, and of 3.36e38 as a `Complex<F32>`.
   - A real operand of `+ - * /` counts as the nearest float of the number's own size. So for a
     `Complex<F32>`, dividing by 1e-50 is dividing by zero, and 1e40 is infinite. For the right
     answer, work in F64 and round last, as in `Complex<F32>.nearest(z.to_f64() / x)`.
   - An answer that's within its rounding error of the largest float may overflow.
   - This is about the number as a whole, and not each part. With an exponent that isn't real, `pow`
     can get a much smaller part wrong: (-1 + 1e-20i)^(0.5 + 1e-30i) has a real part of 6e-17, and
     not 5e-21. `powf` and the roots lose a part of z that's over 1e308 times smaller than the
     other: (1e200 + 1e-200i)^1.5 has an imaginary part of 0, and not 1.5e-100. And `asin`, `acos`,
     `asinh` and `acosh` can round a part that's about the smallest float to 0.
   - It doesn't cover exponents above 1e12, where a change in the last digit of the base can change
     the whole answer. (0.28 + 0.96i)^(2^62) has a magnitude of 4e-54, and `powi` gives 1e-17.
3. Going to polar form and back, or squaring a square root, gives me my number again, up to rounding
   relative to its magnitude.
   - That rounding can cross a cut. In F32, the angle of -4 + 0i is 3.1415927, which is over π, so
     it comes back as -4 - 3.496911e-7i, and its square root turns from 2i into about -2i.
   - Degrees keep the side of the negative real axis, in both sizes. Neither degrees nor radians
     keep the side of the imaginary axis, where `atan` and `asinh` have their cuts.
   - It doesn't cover the extremes of the range. In F32, 3e38 + 3e38i has a magnitude that's too
     large, and comes back infinite.
4. I always get the principal value.
   - The ends of its range are rounded too, so an F32 angle can be just over π or π/2.
5. On a branch cut, the sign of my zero picks the side. A function of a conjugate is the conjugate
   of the function, down to the sign of a zero.
   - `x / z`, for a real x, is `(x + 0i) / z`, and doesn't always keep the side: `(-1 / z).sqrt()` is
     the same for 2 + 0i and 2 - 0i. `x * z.reciprocal()` does keep it.
   - Nor do `+ - * /` between two complex numbers always keep it, since terms that cancel give 0.0.
     (1 + i)(1 - i) and the product of their conjugates are both 2 + 0i. Stet's `math.sum` starts
     from 0 + 0i, so it turns -4 - 0i into -4 + 0i.
   - For `pow`, the exponent is conjugated too. An imaginary part that's NaN has no side.
6. No float crashes my program, not even a zero, an infinity or a NaN.
7. What I print the ordinary way, or write as whole numbers, reads back as the very same number,
   down to the sign of a zero. A NaN part comes back as a NaN.
   - Ordinary printing is only read back for floats. A `ComplexOver` prints by its fields, and that
     isn't read back. With whole numbers as its parts, its `rectangular_text()` is.
8. No text crashes or hangs my program, whatever it holds.
9. In degrees too, the sign of my zero picks the side of a cut, and opposite angles give conjugates.
   - That's the side of the real axis. 0 + 2i and -0 + 2i are both at 90°.
10. When I clear noise, each part that I get back is either zero or exactly the part that I gave. A
    cleared part keeps its sign.
11. Clearing a second time, with the same tolerance and floor, changes nothing.
12. A whole power of a number on a diagonal is on the same side of a cut, however I give the
    exponent. README.md says which side.
    - It has to be the same exponent. An F64 can't hold every whole number above 2^53, nor an F32
      above 2^24.

## Other rules
- There are two types, since Stet gives operators only to records of floats. Floats get `Complex`,
  with `+ - * /` and all of the functions, and every other numeric type gets `ComplexOver`, with
  named methods.
  - "Floats" means F32 and F64. A user's own float type gets the arithmetic of `ComplexOver`.
- A `Complex` prints as `3+4i`, and shows the sign of a zero. `==` compares parts as floats do, so it
  ignores that sign, and a NaN equals nothing.
- `roots` goes counterclockwise from the principal root. A degree has to be at least 1.
- `from_polar` takes a negative magnitude, which points the opposite way.
- A zero magnitude at -Infinity degrees is 0-0i, by rule 9, where `from_polar` gives 0+0i.
- Noise is only cleared when I ask. A part goes if its size is less than the tolerance times the
  magnitude, give or take a rounding error, or is less than the floor, exactly. Both parts are judged
  against the number as it was given. A tolerance or a floor that's zero, negative or NaN clears
  nothing, and a number with an infinite or NaN part is unchanged.
