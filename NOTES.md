# Notes

## Rules that must always hold
Each rule's limits are under it. Those that README.md explains are only named here.

1. **With integers or exact fractions, my sums, differences, products and conjugates are exact.**
   They never wrap or round.
   - A fixed-size integer panics if a step overflows, even if the result fits.
2. **If my inputs are finite and the answer fits in a float, I get that answer.** Nothing overflows
   or vanishes on the way to a magnitude, a product, a quotient or a function's value.
   - It doesn't cover a `ComplexOver` of floats, an F64 operand of a `Complex<F32>`, or an answer
     that's within its rounding error of the largest float.
   - It's about the number as a whole, and not each part. With an exponent that isn't real, `pow`
     can get a much smaller part wrong: (-1 + 1e-20i)^(0.5 + 1e-30i) has a real part of 6e-17, and
     not 5e-21. `powf` and the roots lose a part of z that's over 1e308 times smaller than the
     other: (1e200 + 1e-200i)^1.5 has an imaginary part of 0, and not 1.5e-100. And `asin`, `acos`,
     `asinh` and `acosh` can round a part that's about the smallest float to 0.
   - It doesn't cover exponents above 1e12, where a change in the last digit of the base can change
     the whole answer. (0.28 + 0.96i)^(2^62) has a magnitude of 4e-54, and `powi` gives 1e-17.
3. **Going to polar form and back, or squaring a square root, gives me my number again,** up to
   rounding relative to its magnitude.
   - That rounding can cross a cut, except that degrees keep the side of the negative real axis.
   - It doesn't cover the extremes of the range. In F32, 3e38 + 3e38i has a magnitude that's too
     large, and comes back infinite.
4. **I always get the principal value.**
   - The ends of its range are rounded too.
5. **On a branch cut, the sign of my zero picks the side,** in radians and in degrees. A function of
   a conjugate is the conjugate of the function, and opposite angles in degrees give conjugates,
   down to the sign of a zero. A number on a diagonal has no zero, and its whole power is on the
   same side however I give the exponent.
   - `x / z` for a real x, `+ - * /` between two complex numbers, and Stet's `math.sum` don't always
     keep the side.
   - For `pow`, the exponent is conjugated too. An imaginary part that's NaN has no side.
   - An angle only tells the sides of the real axis apart.
   - A diagonal's exponent has to be the same number each time. An F64 can't hold every whole number
     above 2^53, nor an F32 above 2^24.
6. **No float or text crashes or hangs my program,** not even a zero, an infinity or a NaN, and
   whatever the text holds.
7. **What I print the ordinary way, or write as whole numbers, reads back as the very same number,**
   down to the sign of a zero. A NaN part comes back as a NaN.
   - Ordinary printing is only read back for a `Complex`, and not for a `ComplexOver`.
8. **When I clear noise, each part comes back exactly as I gave it, or as a zero of its sign.**
   Clearing a second time, with the same tolerance and floor, changes nothing.

## Other rules
- Unsigned integers and Decimals can't be parts as they are. The first have no negatives, and the
  second can't be multiplied together.
- "Floats" means F32 and F64. Stet gives operators only to records of those, which is why there are
  two types. A user's own float type gets the named methods of `ComplexOver`.
- `==` compares parts as floats do, so it ignores the sign of a zero, and a NaN equals nothing.
- `roots` goes counterclockwise from the principal root. A degree has to be at least 1.
- `from_polar` takes a negative magnitude, which points the opposite way.
