# complex

This package gives Stet programs complex numbers, for jobs such as working out a circuit's impedance
or projecting a map. You can add, subtract and multiply them with parts of any signed numeric type,
including big integers and your own fractions. With floats you also get division, polar form,
powers, roots and the elementary functions. Those follow C's [branch cuts](#branch-cuts), and are
built not to overflow on the way to an answer that fits, within the limits under
[Accuracy](#accuracy). The package also reads and writes numbers as engineers do, with phasors in
degrees.

Some of its promises are [proved](#whats-proved) for every input, such as that integer arithmetic
never wraps or rounds, and that no float makes an operator panic. Others are
[only tested](#whats-only-tested), such as the accuracy of most results.

## Getting started

In your project, run `stet add DIR you/complex`, where DIR is this folder. Then make a number from
its real and imaginary parts, and calculate with the usual operators.

```stet
import you/complex { Complex, ComplexOver, i }

fn main() {
  z = Complex(3.0, 4.0)
  Console.print("{(z * z + 1) / (2 * i)}")        // 12+3i
  Console.print("{z.abs()} {z.sqrt()}")           // 5 2+1i
  Console.print("{Complex(-4.0, -0.0).sqrt()}")   // 0-2i, from below the cut

  exact = ComplexOver(3, 4).mul(ComplexOver(1, -2))
  Console.print("{exact.re} {exact.im}")          // 11 -2

  amps = Complex<F64>.parse("230∠-120°") / Complex<F64>.parse("30 + j40")
  Console.print(amps.polar_text(4, 1))            // 4.6∠-173.1°
  Console.print(amps.rectangular_text(4, :j))     // -4.567-0.5502j
}
```

demo/main.stet works out a circuit's impedance and a map projection, and brings a numeric type of
its own. Build it with `stet build demo/main.stet -o demo-program`.

## The two types

**`Complex`** has F64 parts, and `Complex<F32>` has F32 parts. Write `Complex(3.0, 4.0)` or
`Complex<F32>(3, 4)`. Both have everything in this table.

| For | Use |
|-|-|
| Arithmetic | `+ - * /` with complex or real numbers, `conj`, `reciprocal` |
| Polar form | `abs`, `arg`, `to_polar`, `Complex.from_polar(magnitude, angle)` |
| Polar form in degrees | `arg_degrees`, `Complex.from_polar_degrees(magnitude, angle)` |
| Text | `Complex<F64>.parse(text)`, `rectangular_text(digits, unit)`, `polar_text(digits, places)` |
| Rounding noise | `without_noise(tolerance, floor)` |
| Powers | `powi(whole)`, `powf(real)`, `pow(complex)` |
| Roots | `sqrt`, `root(degree)`, and `roots(degree)` for all of them |
| Elementary functions | `exp`, `ln`, `sin`, `cos`, `tan`, `sinh`, `cosh`, `tanh` |
| Their inverses | `asin`, `acos`, `atan`, `asinh`, `acosh`, `atanh` |
| Kinds of value | `is_zero`, `is_finite`, `is_infinite`, `is_nan` |
| Precision | `to_f64`, `Complex<F32>.nearest(z)` |

An F64 real number is rounded to F32 before it meets a `Complex<F32>`, so see [Accuracy](#accuracy)
before you mix them.

Code that's generic over `Float` or `Smooth`, such as `math.sum`, takes both sizes. But `math.sum`
starts from 0+0i, so it turns -4-0i into -4+0i, which is across a cut. `+` doesn't.

**`ComplexOver<T>`** has `add`, `sub`, `mul`, `neg`, `conj` and `abs_squared`. T is a signed
integer, a `big.Integer`, a float, or any type of yours with a line for `Arithmetic`, such as a
fraction. For another package's number, wrap it in a type of yours. It's as exact as T is. A
fixed-size integer panics if any step overflows, even if the result would fit.

**For floats, use `Complex`.** A `ComplexOver` uses its parts' own arithmetic, so with floats a step
can overflow or vanish though the result would fit. With F32 parts, 2e19+8e18i times itself has a
real part of `Infinity`, where `Complex<F32>` gives 3.36e38+3.2e38i. What this page says of cuts,
special values and accuracy is only about `Complex`.

## Degrees

`Complex.from_polar_degrees(230.0, -120)` makes a number from a magnitude and an angle in degrees,
and `arg_degrees()` returns a number's angle in degrees. They're exact where radians can't be.

- Whole turns drop out, however large the angle. 1e22° is 280°.
- A multiple of 90° lands on an axis. With a positive magnitude, an imaginary zero has the angle's
  sign and a real zero is positive. So 230 at 90° is 0+230i, and 4 at -180° is -4-0i.
- A number on an axis or a diagonal has a multiple of 45 as its angle.

They treat negative magnitudes and special values as `from_polar` and `arg` do, except that a zero
magnitude at -Infinity degrees is 0-0i.

## Reading

`Complex<F64>.parse(text)` and `Complex<F32>.parse(text)` read either form. What a `Complex` prints
as reads back as the very same number, down to the sign of a zero. Ordinary printing is only read
back for these floats, since a `ComplexOver` prints by its fields.

| Form | Examples | |
|-|-|-|
| Rectangular | `3`, `-4i`, `3+4i`, `30 + j40`, `3-i` | A real part, an imaginary part, or both in that order. A missing part is 0.0. The unit is `i` or `j`, after its number, before it, or alone for 1 |
| Polar | `230∠-120°`, `4 @ -180` | A magnitude, `∠` or `@`, an angle in degrees and an optional `°`. The two floats go to `from_polar_degrees` |

- A number is `Infinity`, `NaN`, or a decimal with an optional exponent, such as `2`, `.5`, `5.`,
  `1e-7` or `1.5E+3`. The first number may have a sign, and so may an angle.
- Spaces may be at either end, and around the sign or symbol that joins the two numbers. A tab or a
  line break isn't a space.
- Each number becomes the nearest float of that size. One that's too small is a zero of its sign.

Anything else fails with a `ParseError`. That's `:empty` for nothing but spaces, `:too_large` if the
whole text is well formed but a number doesn't fit its type, and otherwise `:malformed`.

## Writing

`"{z}"` has the fewest digits that identify each part. To choose the precision, use these.

| Call | Example | |
|-|-|-|
| `rectangular_text(digits, unit)` | `-4.567-0.5502j` | Each part to 1 to 17 significant digits. The unit is `:j`, or `:i` if it's left out |
| `polar_text(digits, places)` | `4.6∠-173.1°` | `abs()` to 1 to 17 significant digits, and `arg_degrees()` to 0 to 15 decimal places |

Both round from a float's exact value, with ties away from zero, and drop zeros that end a fraction.
The rounded value is laid out as a float prints, with an exponent only below 1e-6 or from 1e21 up.
Every zero keeps its sign, so 5-1e-9i to two places is `5∠-0°`. The polar form's two floats are of
the number's own size, so a magnitude that's too large for that is written as `Infinity`.

## Whole numbers as text

If T is a signed integer or a `big.Integer`, `ComplexOver<T>` also has `rectangular_text()`, which
gives `3-4i`, and `ComplexOver<T>.parse(text)`. That reads any rectangular form whose numbers are
plain digits, and a part that doesn't fit is `:too_large`. Generic code asks for `T: Whole`.

A `big.Integer` may have any number of digits, so that whatever is written reads back. A million of
them take about a tenth of a second to read.

## Clearing noise

Rounding can leave a tiny part where you expect zero, and fewer digits don't hide it, since each
part keeps its own. `without_noise(tolerance, floor)` returns the number with such parts set to
zero, to write or to go on calculating with. Nothing else clears them.

```stet
import math { pi }
import you/complex { Complex }

fn main() {
  volts = Complex.from_polar(230.0, pi / 2)
  Console.print(volts.rectangular_text(4, :j))                       // 1.408e-14+230j
  Console.print(volts.without_noise(1e-12).rectangular_text(4, :j))  // 0+230j

  // A sum that should be zero is all noise, so it takes a floor.
  var sum = Complex(0.0, 0.0)
  for angle in [0.0, 2 * pi / 3, 4 * pi / 3] { sum += Complex.from_polar(230.0, angle) }
  quiet = sum.without_noise(1e-12, floor: 1e-9)  // -0+0i, whose angle is 180°

  // Add 0+0i only to show a result. Go on calculating with `quiet` itself.
  Console.print((quiet + Complex(0.0, 0.0)).polar_text(4, 1))  // 0∠0°
}
```

- A part becomes zero if its size is less than the tolerance times the number's magnitude, even if
  that magnitude is too large for a float. This comparison may be off by a rounding error.
- It also becomes zero if its size is less than the floor, which is 0 if it's left out. This
  comparison is exact, so a part that equals the floor stays.
- Both parts are judged against the number as it was given, and both may go. A part that stays is
  exactly as it was, and clearing again with the same tolerance and floor changes nothing.
- A tolerance or a floor that's zero, negative or NaN clears nothing, and the other still applies.
  A number with an infinite or NaN part is unchanged.
- A cleared part keeps its sign, so the number stays on its side of a cut. -4-1e-20i becomes -4-0i,
  whose square root is still 0-2i. So negative noise is written as `-0+230j`, or as `0∠180°` if both
  parts go.
- Adding 0+0i drops the signs of those zeros, and is **only for showing a result**. It can move a
  number across a cut, and would turn that square root into 0+2i.

## Branch cuts

A function such as `sqrt` or `ln` has several possible values, and returns the principal one. That
jumps as the number crosses a line, which is the function's cut.

On a cut, the sign of a zero picks the side. 0.0 counts as just above the real axis or just right of
the imaginary one, and -0.0 as just below or left. So the square root of -4+0i is 0+2i, and that of
-4-0i is 0-2i. Negating a number flips its zero too, so `-Complex(4.0, 0.0)` is below the cut and
`Complex(-4.0, 0.0)` is above it.

| Function | Cut | Principal value |
|-|-|-|
| `arg` | real axis below 0 | from -π to π |
| `arg_degrees` | real axis below 0 | from -180 to 180 |
| `ln` | real axis below 0 | im from -π to π |
| `sqrt` | real axis below 0 | re ≥ 0 |
| `root(n)` | real axis below 0 | angle from -π/n to π/n |
| `powf`, `pow` | real axis below 0, unless the exponent is whole | e^(w ln z) |
| `asin` | real axis below -1 and above 1 | re from -π/2 to π/2 |
| `acos` | real axis below -1 and above 1 | re from 0 to π |
| `atanh` | real axis below -1 and above 1 | im from -π/2 to π/2 |
| `acosh` | real axis below 1 | re ≥ 0, im from -π to π |
| `atan` | imaginary axis below -i and above i | re from -π/2 to π/2 |
| `asinh` | imaginary axis below -i and above i | im from -π/2 to π/2 |

Those limits hold up to rounding. In F32, π rounds up to 3.1415927, and π/2 to 1.5707964, so a
result can be that far past them.

### Polar form and back

Since angles are rounded, **polar form and back can cross a cut.** In F32, -4+0i has an angle of
3.1415927, and comes back as -4-3.496911e-7i, whose square root is about -2i and not 2i. `ln` and
then `exp` crosses it too.

Degrees keep the side of the negative real axis, in both sizes: -4+0i and -4-0i come back unchanged
from `Complex.from_polar_degrees(z.abs(), z.arg_degrees())`. Neither degrees nor radians keep the
side of the imaginary axis, in either size, since 0+2i and -0+2i have the same angle.

### The side after arithmetic

A real number x in `x + z`, `x - z`, `x * z` or `z / x` has no imaginary zero, so z's alone picks
the side. But `x / z` is `(x + 0i) / z`, and between two complex numbers, zeros of opposite signs
add up to 0.0. So `-1 / z` is above the cut for both 2 + 0i and 2 - 0i. Where the side matters,
write `x * z.reciprocal()`. Terms that cancel give 0.0 too, so (1+i)(1-i) and the product of their
conjugates are both 2+0i. And `math.sum` starts from 0+0i, so it turns -4-0i into -4+0i.

### Roots and powers that land on an axis

When a root or a real power of a number on an axis lands on an axis, its zero has the sign that it
would get from just beside the first axis. So the real cube root of -8 + 0i is -2 + 0i, that of
-8 - 0i is -2 - 0i, and the negative fourth root of 16 + 0i is -2 - 0i.

An even power of a number on a diagonal lands on an axis too, and has no zero to go by. So one rule
covers a finite base whose parts are equal in size and not zero, raised to a whole number other
than 0. When that power lies on an axis:

- A real zero is positive.
- An imaginary zero has the sign of the base's imaginary part if the exponent is positive, and the
  opposite sign if it's negative.

That holds in both float sizes, for `powi`, for `powf`, and for `pow` if the exponent's imaginary
part is zero, however large the exponent is. So (1+i)^12 is -64+0i, (-1-i)^4 is -4-0i and (-1+i)^-4
is -0.25-0i. A part that only underflows to zero keeps its true sign, so (1e-200+1e-200i)^4 is
-0+0i. The rule isn't for products, so `z * z * z * z` may be on the other side from `z.powi(4)`.

## Infinities, NaN and zero

Nothing fails or panics on a float. Special values follow Annex G of the C standard.

- A number with an infinite part is infinite, even if its other part is NaN. That NaN means that its
  direction is unknown. Any other number with a NaN part is NaN.
- Infinity times anything but zero or NaN is infinite. A finite number over infinity is zero, and
  anything but zero or NaN over zero is infinite. 0/0, ∞/∞ and 0 × ∞ are NaN.
- Sums, differences, and scaling by a real number work on each part alone.
- `ln(0)` has a real part of -∞. `atanh(±1)` and `atan(±i)` are infinite.
- Anything to the power 0 is 1, even zero or NaN. Otherwise a NaN base or exponent gives NaN.
- Zero to any other power is zero if the exponent's real part is positive, infinite if it's
  negative, and NaN if it's zero. An infinite base swaps the first two.
- `pow` has no direction if the angle of its result overflows, which takes an exponent above 1e305.
  It then gives zero or infinity if the magnitude is one of those, and otherwise NaN.

## Accuracy

These hold for all finite F64s, on the axes and the cuts too, where ε is 2^-52. A subnormal result
counts as having the size of the smallest normal number, and one that's within its error of the
largest float may overflow. An F32 result is the F64 result, rounded, if its operands are F32s.

| Function | Error |
|-|-|
| `*`, `/`, `root` | 5ε of the result's magnitude |
| `powi(n)` | that, times \|n\| |
| `powf(w)`, `pow(w)` | that, times 1 + \|w\| (1 + \|ln z\|) |
| `abs`, `arg`, `from_polar`, their forms in degrees, `reciprocal`, `sqrt`, the elementary functions and their inverses | 5ε of each part |

A power's bound only holds while it's smaller than the result, which is so for any exponent up to
1e12 in size. Past that point no digit may be right, and the result may even overflow or vanish. A
bound on the magnitude says little about a part that's much smaller than the other, and NOTES.md
lists the cases where such a part is lost.

**A real operand of `+ - * /` counts as the nearest float of the number's own size.** Stet rounds an
F64 to F32 before it meets a `Complex<F32>`. So 1e-50 counts as 0, 1e40 as infinity and 1.00000001
as 1, and 1e-44 is 2% off. A literal is read as an F64 first, and doesn't compile if it's too large
for an F32. For the right answer, with any of the operators and the real on either side, work in F64
and round last.

```stet
import you/complex { Complex }

fn main() {
  z = Complex<F32>(3e-30, 4e-30)
  x: F64 = 1e40
  Console.print("{z * x}")                                 // Infinity+Infinityi
  Console.print("{Complex<F32>.nearest(z.to_f64() * x)}")  // 30000001000+40000000000i
}
```

## What's proved

These hold for every input that they name. The claims are in proved.stet, grouped by subject, apart
from those about `roots(n)`'s list, which are in parts/roots.stet.

- With parts of any signed integer type or `big.Integer`, `ComplexOver`'s arithmetic is exact unless
  it panics. It can't panic if the parts are no larger than 7 for i8, 127 for i16, 32,767 for i32,
  two billion for Int or 9e18 for i128. With Int parts it also obeys the usual laws of algebra.
- A function of a conjugate is the conjugate of the function, down to the sign of zero, unless the
  imaginary part is NaN. That covers `reciprocal`, `sqrt`, `root`, the powers, the elementary
  functions and their inverses, in F64 and F32. For `pow`, the exponent is conjugated too.
- `x + z`, `x - z`, `x * z`, the same with z first, and `z / x` work on each part alone, down to the
  sign of zero, for a real x.
- With a `Complex<F32>`, an F64 on either side of `+ - * /` gives just what the nearest F32 would.
  The other proofs about F32 are about operands that are F32s.
- No float makes an operator or a mathematical function panic or loop forever. For `roots`, that's
  proved up to a degree of a million, and its list has to fit in memory.
- In F32, `*`, `/`, `abs` and `arg` give the F64 result, rounded.
- `roots(n)` returns n numbers, and the first is `root(n)`.
- Opposite angles in degrees give conjugates, and conjugates have opposite angles, down to the sign
  of zero, in F64 and F32. That leaves out an angle or an imaginary part that's NaN.
- No text makes `parse` panic or loop forever, for floats or for any of the integers above, and no
  float does that to `rectangular_text` or `polar_text`. Reading a `big.Integer` and writing a float
  use `big`'s recursive code, and that it has enough stack is only tested.
- In F64 and F32, `without_noise` gives each part back exactly or as a zero of its sign, a second
  clearing changes nothing, and conjugates stay conjugates. A number that isn't finite is unchanged.
- In a finite number of either size, a part under the floor is always cleared. Only a positive
  tolerance can clear any other part.
- In F64, a tolerance up to 0.7 never clears the larger part.
- In F64 with no floor, a part is cleared if it's under the tolerance times the magnitude, and kept
  if it isn't, give or take about one part in 1e14. That's proved if the larger part is from 1e-18
  to 1e18 in size, and the tolerance is from 1e-18 to 1.

The prover can't see inside Stet's real functions, such as `hypot`, `atan2` and `ldexp`. So the
following are proved for F64 alone, and assume the rules about those in proofs/assumed.stet.

- A product of finite numbers never has a NaN part, and it's finite if its true magnitude is under
  2^1020, which is a sixteenth of the largest float.
- The same goes for a finite number over a finite one that isn't zero, up to 2^1017.
- The square root of a finite number is finite. Its real part has no minus sign, and its imaginary
  part has the sign of z's, even if that's a zero on the cut.
- Squaring a square root gives each part back to within 1e-13 of the larger part, if that's from
  1e-18 to 1e18 in size.
- Over that same range, going to polar form and back gives each part to within 4e-15 of the larger.
  That assumes that the real `sin` and `cos` undo `atan2`, which is most of the work.
- The magnitude of a finite number is from one to two times its larger part. So it never vanishes,
  and can't overflow below half of the largest float. That comes straight from the real `hypot`.
- Unless a part is NaN, `arg` and the imaginary part of `ln` are from -π to π and have the sign of
  z's imaginary part, even on the cut. They're at least π/2 in size left of the imaginary axis, and
  at most that right of it. The same goes for `arg_degrees`, with 180 and 90.
- For a finite number, each of the six inverse functions is in the range that the table of cuts
  gives, and the part that jumps across its cut has the sign of the side that z is on. For `acos`,
  it has the opposite sign, as in C.

## What's only tested

These promises are checked on many inputs, but aren't proved.

- **The real functions do what the proofs assume.** proofs/assumed.tests tries each assumption.
- **Results are as accurate as the table says.** Apart from the two round trips, no proof says that
  a float result is near its true value. test/accuracy.py compares random inputs with mpmath, from
  the whole range, on the axes and on both sides of each cut.
- **The round trips work outside the range above,** and their real error is only a few ε.
- **Nothing overflows or vanishes on the way.** For a product, a quotient or a magnitude, overflow
  is only tested between the limits above and the largest float. That a product or a quotient
  doesn't vanish is only tested. Of the other functions, only `sqrt` is proved not to overflow.
- **`root`, `powf` and `pow` give the principal value, on the right side of the cut.** The later
  items of `roots` are only tested too, including that the roots of a conjugate are the conjugates
  of the roots.
- **Whole powers of a number on a diagonal follow their rule.** tests/diagonals.tests compares the
  signs of both parts with an exact model.
- **Infinities, NaN and zero behave as described.** test/special_values.py compares `sqrt`, the
  elementary functions and their inverses with glibc.
- **Every result from F32 operands is the F64 result, rounded.** That's only proved for `*`, `/`,
  `abs` and `arg`.
- **`ComplexOver` works with floats or fractions as parts.**
- **Degrees are exact where this page says so.** It's also only tested which side of the cut
  `from_polar_degrees` takes, and that degrees and back keep the side of the negative real axis.
- **Text is read and written as described, and a number reads back unchanged.** test/text.py
  compares reading and writing with an exact model.
- **Reading is quick.** test/text.py reads texts of millions of characters.
- **A tolerance clears the right parts in F32, together with a floor, and outside the range above.**
  tests/noise.tests compares that with an exact model over the whole range, to within 4ε.

## Where things are

| Path | What it holds |
|-|-|
| complex.stet, parts/, wide.stet | The package's code. Only complex.stet can be imported. |
| proved.stet, proofs/ | The claims, and the steps and assumptions of their proofs. `stet prove` checks them. |
| tests/ | The tests that are written in Stet. `stet test` runs them in a sandbox. |
| test/ | The Python scripts that compare the package with outside references. Their helpers, programs and approved results are in test/support/. |

There are two folders of tests because Stet gives each name a meaning. A package's .tests files go
in tests/, and `stet test --scripts` also runs each script that's directly in test/, outside the
sandbox. It lists the two Stet programs in test/support/ as not run, but the scripts build and run
them.

No script ever skips. test/support/approved/ has a hash of the results that mpmath and glibc last
approved, and the results have to match it, even on a machine without them. After a change that
alters a result, run the script with `--approve` on a machine that has its reference.
