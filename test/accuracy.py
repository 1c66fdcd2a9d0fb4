#!/usr/bin/env python3
"""Measures the package's error against mpmath, over the whole range of finite floats.

An argument sets how many inputs each function gets off the axes, and it gets half as many on them.
A second argument sets the seed. See support/approved.py for --approve.
"""

import math
import multiprocessing
import random
import sys

from support import approved, programs

try:
    import mpmath as mp

    # This is enough to subtract the squares of the largest and smallest floats exactly.
    mp.mp.prec = 4400
except ImportError:
    mp = None

ARGUMENTS = [int(argument) for argument in sys.argv[1:] if argument != "--approve"]
COUNT = ARGUMENTS[0] if ARGUMENTS else 400
rng = random.Random(ARGUMENTS[1] if len(ARGUMENTS) > 1 else 1)

# The error that README.md promises, in epsilons.
LIMIT = 5

WITH_CUTS = "polar sqrt ln asin acos atan asinh acosh atanh powf pow root degrees".split()

# These results are infinite, and special_values.py covers them.
POLES = {"atanh": (1, -1), "atan": (1j, -1j)}


def random_part():
    """Returns a float other than zero."""
    size = rng.choice([
        rng.uniform(0.01, 4),
        rng.uniform(0.01, 4),
        math.ldexp(rng.uniform(1, 2), rng.randint(-70, 70)),
        math.ldexp(rng.uniform(1, 2), rng.randint(-1074, 1023)),
        math.ldexp(rng.uniform(1, 2), rng.choice([-1074, -1050, -1023, -512, 511, 1022, 1023])),
        1 + math.ldexp(rng.uniform(-1, 1), rng.randint(-54, -1)),
        rng.choice([1.0, math.pi / 2, rng.uniform(15, 25), rng.uniform(690, 750)]),
        rng.choice([rng.uniform(340, 380), rng.uniform(1390, 1460)]),
    ])
    return rng.choice([size, -size])


def random_number():
    if rng.random() < 0.1:
        # This is on the unit circle. A sine or a cosine could differ from one machine to another.
        x, y = rng.uniform(-1, 1), rng.uniform(-1, 1)
        length = math.sqrt(x * x + y * y)
        return complex(x / length, y / length)
    return complex(random_part(), random_part())


def random_on_axis():
    """Returns a number with one zero part, of either sign. Every cut lies on an axis."""
    part, zero = random_part(), rng.choice([0.0, -0.0])
    return rng.choice([complex(part, zero), complex(zero, part)])


def random_anywhere():
    return rng.choice([random_number, random_on_axis])()


def exactly(name, z):
    """Returns z for mpmath, whose zero has no sign.

    For a function with a cut, a zero becomes a number of its sign that's far too small to change a
    float's digits, even under a square root. That puts z on the side that its zero picks.
    """
    nudge = mp.ldexp(1, -2400) if name in WITH_CUTS else 0
    return mp.mpc(*(part or math.copysign(1, part) * nudge for part in (z.real, z.imag)))


def part_error(actual, exact, size):
    """Returns the error in epsilons, relative to size."""
    if math.isnan(actual):
        return math.inf
    if math.isinf(actual):
        # An infinity stands for the nearest value that would overflow.
        sign = math.copysign(1, actual)
        actual = sign * max(sign * exact, mp.ldexp(1, 1024))
    return float(abs(actual - exact) / mp.ldexp(max(size, sys.float_info.min), -52))


def error_by_part(actual, exact, z, w):
    return max(
        part_error(actual.real, exact.real, abs(exact.real)),
        part_error(actual.imag, exact.imag, abs(exact.imag)),
    )


def error_by_magnitude(actual, exact, z, w):
    size = abs(exact)
    return max(part_error(actual.real, exact.real, size), part_error(actual.imag, exact.imag, size))


def error_of_power(actual, exact, z, w):
    """Allows for the way in which a power magnifies a rounding of its base or its exponent."""
    return error_by_magnitude(actual, exact, z, w) / float(1 + abs(w) * (1 + abs(mp.log(z))))


def error_of_whole_power(actual, exact, z, w):
    return error_by_magnitude(actual, exact, z, w) / max(1, abs(w))


def random_whole():
    return complex(rng.choice([rng.randint(-4, 4), rng.randint(-2000, 2000)]))


def random_real():
    return complex(rng.choice([rng.uniform(-2, 2), rng.uniform(-2000, 2000), rng.randint(-99, 99)]))


def random_exponent():
    parts = [rng.choice([rng.uniform(-2, 2), 0.0, -0.0]), random_real().real]
    rng.shuffle(parts)
    return complex(*parts)


def random_degree():
    return complex(rng.choice([rng.randint(1, 9), rng.randint(1, 2000), rng.randint(1, 2**53)]))


def unary(reference):
    return (lambda z, w: reference(z), error_by_part, lambda: 0j)


def from_mpmath(name):
    return unary(lambda z: getattr(mp, name)(z))


# Each function has its exact value, its measure of error and a source of second arguments.
FUNCTIONS = {
    "times": (lambda z, w: z * w, error_by_magnitude, random_anywhere),
    "over": (lambda z, w: z / w, error_by_magnitude, random_anywhere),
    "real_over": (lambda z, w: w.real / z, error_by_magnitude, random_anywhere),
    "reciprocal": unary(lambda z: 1 / z),
    "polar": unary(lambda z: mp.mpc(abs(z), mp.arg(z))),
    "from_polar": unary(lambda z: z.real * mp.expj(z.imag)),
    "sqrt": from_mpmath("sqrt"),
    "exp": from_mpmath("exp"),
    "ln": from_mpmath("log"),
    "sin": from_mpmath("sin"),
    "cos": from_mpmath("cos"),
    "tan": from_mpmath("tan"),
    "sinh": from_mpmath("sinh"),
    "cosh": from_mpmath("cosh"),
    "tanh": from_mpmath("tanh"),
    "asin": from_mpmath("asin"),
    "acos": from_mpmath("acos"),
    "atan": from_mpmath("atan"),
    "asinh": from_mpmath("asinh"),
    "acosh": from_mpmath("acosh"),
    "atanh": from_mpmath("atanh"),
    "powi": (lambda z, w: z ** int(w.real), error_of_whole_power, random_whole),
    "powf": (lambda z, w: z**w, error_of_power, random_real),
    "pow": (lambda z, w: z**w, error_of_power, random_exponent),
    "root": (lambda z, w: z ** (1 / mp.mpf(w.real)), error_by_magnitude, random_degree),
    "degrees": unary(lambda z: mp.degrees(mp.arg(z))),
    "from_degrees": unary(lambda z: z.real * mp.expjpi(z.imag / 180)),
}


def error_of(call, actual):
    name, z, w = call
    reference, measure, _ = FUNCTIONS[name]
    return measure(actual, reference(exactly(name, z), mp.mpc(w)), z, w)


def agrees_with_mpmath(calls, results):
    with multiprocessing.get_context("fork").Pool() as pool:
        errors = pool.starmap(error_of, zip(calls, results), chunksize=50)

    worst = {}
    for (name, z, w), actual, error in zip(calls, results, errors):
        if name not in worst or error > worst[name][0]:
            worst[name] = (error, z, w, actual)

    for name, (error, z, w, actual) in worst.items():
        print(f"{name:10} {error:5.2f} epsilons at {z}, {w}, which gave {actual}")
    return not any(error > LIMIT for error, *_ in worst.values())


calls = [
    (name, z, second())
    for name, (_, _, second) in FUNCTIONS.items()
    for z in [random_number() for _ in range(COUNT)] + [random_on_axis() for _ in range(COUNT // 2)]
    if z not in POLES.get(name, ())
]
results = programs.calculate(calls)
compare = agrees_with_mpmath if mp else None

# Only the usual inputs have a record.
passed = approved.verify("accuracy", calls, results, "mpmath", compare, has_record=not ARGUMENTS)
sys.exit(not passed)
