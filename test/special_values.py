#!/usr/bin/env python3
"""Compares the package with the C library at zeros, infinities and NaN, and on every branch cut.

See support/approved.py for --approve.
"""

import ctypes
import ctypes.util
import math
import platform
import sys

from support import approved, programs

# On these, a C complex number is passed in the same way as a struct of two doubles.
HAS_GLIBC = platform.libc_ver()[0] == "glibc" and platform.machine() in ("x86_64", "aarch64")
libm = ctypes.CDLL(ctypes.util.find_library("m")) if HAS_GLIBC else None

C_NAMES = {
    "sqrt": "csqrt",
    "exp": "cexp",
    "ln": "clog",
    "sin": "csin",
    "cos": "ccos",
    "tan": "ctan",
    "sinh": "csinh",
    "cosh": "ccosh",
    "tanh": "ctanh",
    "asin": "casin",
    "acos": "cacos",
    "atan": "catan",
    "asinh": "casinh",
    "acosh": "cacosh",
    "atanh": "catanh",
}

SIZES = [0.0, 5e-324, 1e-200, 0.5, 1.0, 2.0, 5.0, 720.0, 1e200, sys.float_info.max, math.inf]
PARTS = [sign * size for size in SIZES for sign in (1, -1)] + [math.nan]


class Pair(ctypes.Structure):
    _fields_ = [("re", ctypes.c_double), ("im", ctypes.c_double)]


def call_c(name, z):
    function = getattr(libm, C_NAMES[name])
    function.argtypes, function.restype = [Pair], Pair
    result = function(Pair(z.real, z.imag))
    return complex(result.re, result.im)


def agrees(actual, expected, has_sign):
    if math.isnan(expected):
        return math.isnan(actual)
    if has_sign and math.copysign(1, actual) != math.copysign(1, expected):
        return False
    return math.isclose(abs(actual), abs(expected), rel_tol=2e-15, abs_tol=1e-323)


def agrees_with_glibc(calls, results):
    failures = 0
    for (name, z, _), actual in zip(calls, results):
        expected = call_c(name, z)

        # C leaves the sign open when a sine or a cosine is NaN + 0i or NaN + infinity * i.
        is_open = name in ("sin", "cos", "cosh") and math.isnan(expected.real)
        if not all(
            agrees(ours, theirs, has_sign=not is_open)
            for ours, theirs in [(actual.real, expected.real), (actual.imag, expected.imag)]
        ):
            print(f"{name}({z}) gave {actual}, and C gives {expected}")
            failures += 1

    print(f"{failures} of {len(calls)} results differ")
    return failures == 0


calls = [(name, complex(re, im), 0j) for name in C_NAMES for re in PARTS for im in PARTS]
results = programs.calculate(calls)
compare = agrees_with_glibc if HAS_GLIBC else None
sys.exit(not approved.verify("special_values", calls, results, "glibc for x86-64 or Arm", compare))
