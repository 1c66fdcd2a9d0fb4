# Reviews

## 2027-01-06, at fa4c100

### Bug: a `Complex<F32>` with an F64 real operand overflows, vanishes or loses digits
This compiles with no warning, in a program that imports the package:

```stet
fn divide(z: Complex<F32>, x: F64) -> Complex<F32> { z / x }
```

| z | x | Right answer | What it gave |
|-|-|-|-|
| 3e-30+4e-30i | 1e-50 | 3e20+4e20i | `Infinity+Infinityi` |
| 3e30+4e30i | 1e40 | 3e-10+4e-10i | `0+0i` |
| 3e-30+4e-30i | 1e-44 | 3e14+4e14i | `305838780000000+407785070000000i`, which is 2% off |

`z * x` and `x / z` do the same. 3e-30+4e-30i times 1e40 is 3e10+4e10i, and gave
`Infinity+Infinityi`. 1e40 over 3e30+4e30i is 1.2e9-1.6e9i, and gave `Infinity-Infinityi`.

Every input is finite, and every answer fits in an F32. SPEC.md says that division never overflows
merely in an intermediate step, and rule 2 of NOTES.md promises the answer. README.md allows real
operands, and says that an F32 result is the F64 result, rounded.
`Complex<F32>.nearest(z.to_f64() / x)` does give the right answer.

It's a minor bug, since these take an x outside F32's normal range. Stet's own page on such operands
is `stet doc LIBRARY-WORDS.Vectors`.

### For the owner to decide
1. **Cleared noise still shows a meaningless sign or angle.** This is the open question in NOTES.md,
   and it meets the ticket's own example, whose user wants to see zero. I added up 230 V at three
   angles, in radians, and cleared the sum with a tolerance of 1e-12 and a floor of 1e-9. Four of
   five balanced supplies kept a minus sign. 0°, 120° and 240° gave `0∠180°` or `-0+0j`, and 0°,
   -120° and -240° gave `0∠-180°` or `-0-0j`. With `from_polar_degrees`, 30°, 150° and 270° gave
   `0∠-0°`. And 230 at 3π/2 clears to `-0-230j`. README.md's advice to add 0+0i is only safe for
   display: after it, the square root of a cleared -4-1e-20i is 2i, and not -2i.
2. **In F32, polar form and back crosses the cut.** The angle of -4+0i is 3.1415927, which is a
   little over π. So it comes back as -4-3.496911e-7i, whose square root is about -2i, and not 2i.
   `ln` and then `exp` crosses it too. That's within the promised rounding, but no page warns of it.

The limits that the owner has already settled are as they're described. Those that could most
surprise a user are that `(-1 / z).sqrt()` is the same for 2+0i and 2-0i, that (12+5i)^2 panics in
i8, and that the finite 3e38+3e38i in F32 is written as `Infinity∠45°`.

### What I tried, and found nothing else in
- Three million inputs for each of 25 F64 operations, against C's long doubles. They favored the
  axes, the poles, the unit circle, subnormals and the edge of overflow. The worst error was 2.9ε,
  by README.md's measures, which allow 5ε.
- The signs of 53,760 whole and half powers on both sides of each axis, against mpmath.
- Products and quotients of every pair of 225 special and extreme numbers. Powers and roots of
  zeros, infinities and NaN, and the largest exponents and degrees.
- 200,000 clearings in F64 and F32, many of them at the tolerance's limit or equal to the floor,
  against exact fractions.
- Printing and reading back ten million F32 numbers, test/text.py with a new seed, huge exponents,
  look-alike symbols, millions of leading zeros, and an integer of ten million digits.
- A separate program that adds the package, with `*=` and `/=`, constants worked out at build time,
  and code that's generic over `Float` and `Smooth`.

## 2027-01-06, at bfc736d

This second review looked where the first didn't, and found no new bug. The one above isn't fixed.

### For the owner to decide
1. **A `ComplexOver` of floats overflows on the way to a product that fits.** With F32 parts,
   2e19+8e18i times itself has a real part of `Infinity`, where `Complex<F32>` gives
   3.36e38+3.2e38i. So does 1.4e154+6e153i in F64. SPEC.md allows that, since it's the parts' own
   arithmetic. But README.md offers floats as parts, and rule 2 of NOTES.md makes no exception.
2. **`math.sum` loses the side of the cut.** For z = -4-0i, `z + z` is -8-0i, but `math.sum([z, z])`
   is -8+0i, so the square root turns from -2.83i to 2.83i. Even `math.sum([z])` is -4+0i. The
   function is Stet's, but README.md suggests it with no warning.
3. **`powi` and `powf` can put the same power on opposite sides of the cut.** For -1+i, `powi(68)`
   is -17179869184-0i and `powf(68)` is -17179869183.99999+0i, whose square roots are about -131072i
   and 131072i. README.md only says which side is taken for a base that's on an axis.

The settled limits on a power's smaller part are as NOTES.md describes them. For example, `pow` gives
(0.083+2.4e18i)^(1-5e-178i) a real part of about 147, and not 0.083.

### What I tried, and found nothing else in
- Every item of `roots`, against mpmath, for 102,401 roots with degrees up to 12 and near 1,000. The
  order, the signs of zeros and the conjugates were all right, and the worst error was 1.9ε.
- 49,411 powers and roots, a part at a time, against mpmath, with exponents up to 1e12. Powers with
  infinite exponents.
- 580,000 F32 calls of 29 operations, each of which gave exactly the F64 result, rounded. As many F64
  calls gave the same results in a development build and an optimized one.
- JavaScript and Wasm. The functions, writing and reading gave the same bits and texts as the native
  build, for 30,000 pairs of numbers of each size. `stet test tests --js` and `--wasm` showed no wrong
  answer, but each ran out of time in "division by zero, infinity and NaN".
- 60,000 decimals that are on or beside a tie between two floats, with up to 3,000 digits, against
  exact fractions. Exponents that cancel 20 million zeros. The limits of all six integer types.
- A fraction type of my own, `z *= z` and `z /= z.re`, and Gaussian integers in a Set. Working out
  (3+4i)^(2^22), writing its 5.9 million characters and reading them back took 2.5 seconds.
