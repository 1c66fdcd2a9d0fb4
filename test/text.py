#!/usr/bin/env python3
"""Compares reading and writing with a plain model, which works in exact fractions and decimals.

It also reads texts that are millions of characters long. An argument sets the seed.
"""

import decimal
import math
import random
import re
import sys
from decimal import Decimal
from fractions import Fraction
from itertools import product

from support import programs

rng = random.Random(int(sys.argv[1]) if len(sys.argv) > 1 else 1)
decimal.setcontext(decimal.Context(prec=2000, rounding=decimal.ROUND_HALF_UP))

# Each float's bits of precision, and the powers of 2 of its least step and of overflow.
FLOATS = {"F64": (53, -1074, 1024), "F32": (24, -149, 128)}
INTEGERS = {"i8": 2**7, "i128": 2**127, "big": math.inf}

NUMBER = r"(?:(?:[0-9]+\.?[0-9]*|\.[0-9]+)(?:[eE][+-]?[0-9]+)?|Infinity|NaN)"
IMAGINARY = rf"(?:{NUMBER}[ij]|[ij]{NUMBER}|[ij])"
RECTANGULAR = [
    re.compile(rf"(?P<re>[+-]?{NUMBER})(?P<im> *[+-] *{IMAGINARY})?"),
    re.compile(rf"(?P<im>[+-]?{IMAGINARY})"),
]
POLAR = re.compile(rf"([+-]?{NUMBER}) *[∠@] *([+-]?{NUMBER})°?")


def rectangular_parts(text):
    """Returns the text of each part, or None."""
    for form in RECTANGULAR:
        if match := form.fullmatch(text):
            parts = match.groupdict()
            im = re.sub(r"^([+-]?)[ij]|[ij]$", r"\1", (parts["im"] or "0").replace(" ", ""))
            return parts.get("re", "0"), im + "1" if im in ("", "+", "-") else im
    return None


def nearest(kind, text):
    """Returns the nearest float of this kind, or None if the number is too large."""
    rough = float(text)
    if text.endswith(("Infinity", "NaN")) or rough == 0:
        return rough
    if math.isinf(rough):
        return None
    precision, least, limit = FLOATS[kind]
    exact = abs(Fraction(text))
    step = Fraction(2) ** max(math.frexp(rough)[1] - precision, least)
    if exact < step * 2 ** (precision - 1) and step > Fraction(2) ** least:
        step /= 2
    size = round(exact / step) * step
    return None if size >= 2**limit else math.copysign(size, rough)


def laid_out(number):
    if not number.is_finite():
        return str(number)
    number = number.normalize()
    return f"{number:f}" if number == 0 or -6 <= number.adjusted() < 21 else f"{number:e}"


def to_digits(x, digits):
    return to_places(x, digits - 1 - Decimal(x).adjusted())


def to_places(x, places):
    exact = Decimal(x)
    return laid_out(exact.quantize(Decimal(1).scaleb(-places)) if exact.is_finite() else exact)


def joined(real, imaginary, unit="i"):
    return f"{real}{'' if imaginary.startswith('-') else '+'}{imaginary}{unit}"


def printed(x):
    return laid_out(Decimal(repr(x)))


def expected_reading(kind, text):
    """Returns the answer, or None for polar text that's accepted, since that needs a sine."""
    text = text.strip(" ")
    if not text:
        return "empty"
    parts, polar = rectangular_parts(text), POLAR.fullmatch(text)
    if kind in INTEGERS:
        if not parts or not all(re.fullmatch("[+-]?[0-9]+", part) for part in parts):
            return "malformed"
        fits = all(-INTEGERS[kind] <= int(part) < INTEGERS[kind] for part in parts)
        return joined(*(str(int(part)) for part in parts)) if fits else "too_large"
    if not parts and not polar:
        return "malformed"
    floats = [nearest(kind, part) for part in parts or polar.groups()]
    if None in floats:
        return "too_large"
    return joined(*map(printed, floats)) if parts else None


def reading(kind, text):
    expected = expected_reading(kind, text)
    return ("read", kind, text, expected.__eq__ if expected else rectangular_parts)


def writing(kind):
    x, y = random_float(kind), random_float(kind)
    digits, places = rng.randint(1, 17), rng.randint(0, 15)

    def is_right(actual):
        rectangular, polar, magnitude, angle = actual.split()
        angle = math.copysign(float(angle), y)
        return (rectangular, polar) == (
            joined(to_digits(x, digits), to_digits(y, digits), "j"),
            f"{to_digits(float(magnitude), digits)}∠{to_places(angle, places)}°",
        )

    return (f"write:{digits}:{places}", kind, joined(repr(x), repr(y)), is_right)


def random_float(kind):
    """Returns a finite float, which is often a tie or just under a power of ten."""
    _, least, limit = FLOATS[kind]
    size = rng.choice([
        math.ldexp(rng.uniform(0.5, 0.99), rng.randint(least, limit)),
        math.ldexp(rng.random(), rng.randint(-30, 75)),
        math.ldexp(rng.getrandbits(rng.randint(1, 20)), rng.randint(-12, 4)),
        float(f"0.{'9' * rng.randint(1, 16)}{rng.randint(0, 9)}e{rng.randint(-8, 23)}"),
    ])
    return nearest(kind, repr(rng.choice([size, -size])))


def near_tie(kind):
    """Returns text that's halfway between two floats, or a little to one side."""
    precision, least, limit = FLOATS[kind]
    odd = rng.choice([rng.getrandbits(precision + 1) | 1, 2 ** (precision + 1) - 1, 1])
    lowest, highest = least - 1, limit - precision - 1
    tie = odd * Decimal(2) ** rng.choice([rng.randint(lowest, highest), lowest, highest])
    return str(tie + tie.scaleb(-rng.randint(17, 900)) * rng.choice([-1, 0, 1]))


PIECES = ["+", "-", " ", "i", "j", "1", "128", ".", "e", "1e39", "Infinity", "NaN", "∠", "@", "°"]
texts = ["".join(pieces) for size in range(5) for pieces in product(PIECES, repeat=size)]
texts += ["".join(rng.choices(PIECES + list("110"), k=rng.randint(5, 8))) for _ in range(30_000)]

# Each case has a command, a type, a text and a function that checks the answer.
cases = [reading(kind, text) for kind in [*FLOATS, *INTEGERS] for text in texts]
cases += [reading(kind, near_tie(kind)) for kind in FLOATS for _ in range(3000)]
cases += [writing(kind) for kind in FLOATS for _ in range(20_000)]

LONG = 2_000_000
zeros, nines, spaces = "0" * LONG, "9" * LONG, " " * LONG
for kind, text, expected in [
    ("F64", spaces, "empty"),
    ("F64", f"{spaces}1{spaces}-{spaces}j{spaces}", "1-1i"),
    ("F64", f"0.{zeros}1e{LONG + 1}-1{zeros}e-{LONG}i", "1-1i"),
    ("F64", f"9007199254740993.{zeros}1-1e-{nines}i", "9007199254740994-0i"),
    ("F32", f"16777217.{zeros}1∠{zeros}", "16777218+0i"),
    ("F32", f"1e{nines}", "too_large"),
    ("F64", f"j{nines}e", "malformed"),
    ("F64", "1+" * LONG, "malformed"),
    ("F64", "∠" * LONG, "malformed"),
    ("i8", f"-{zeros}128", "-128+0i"),
    ("i128", nines, "too_large"),
    ("big", f"{nines}-{nines}i", f"{nines}-{nines}i"),
]:
    cases.append(("read", kind, text, expected.__eq__))

answers = programs.convert([case[:3] for case in cases])
wrong = [(case, answer) for case, answer in zip(cases, answers) if not case[3](answer)]
for (command, kind, text, _), answer in wrong[:20]:
    print(f"{command} {kind} {text[:200]!r} gave {answer[:200]}")
print(f"{len(wrong)} of {len(cases)} answers were wrong")
sys.exit(bool(wrong))
