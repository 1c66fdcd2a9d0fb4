"""Records which results a reference approved, so that a script needn't skip where it's missing.

Stet's floats are the same on every machine, so a hash of each function's inputs and results is
enough. A script that's run with --approve saves the hashes, once its reference agrees with every
result. Any other run fails if they differ, which also keeps the record up to date.
"""

import hashlib
import pathlib
import sys


def verify(script, calls, results, reference, compare, has_record=True):
    """Returns whether the results pass, and saves them if they're being approved.

    `compare(calls, results)` says whether the reference agrees with every result. It's None on a
    machine without that reference.
    """
    if compare is None:
        print(f"There's no {reference} here, so this compares with the results that it approved")
        return matches(script, calls, results)
    if not compare(calls, results):
        return False
    if not has_record:
        return True
    if "--approve" in sys.argv:
        save(script, calls, results)
    return matches(script, calls, results)


def record_of(script):
    return pathlib.Path(__file__).parent / "approved" / f"{script}.txt"


def hash_lines(calls, results):
    hashes = {}
    for (name, z, w), result in zip(calls, results):
        parts = [part for number in (z, w, result) for part in (number.real, number.imag)]

        # Unlike its bits, a NaN's text is always the same.
        text = " ".join(part.hex() for part in parts) + "\n"
        hashes.setdefault(name, hashlib.sha256()).update(text.encode())
    return [f"{name} {digest.hexdigest()[:16]}" for name, digest in hashes.items()]


def save(script, calls, results):
    record_of(script).write_text("\n".join(hash_lines(calls, results)) + "\n")


def matches(script, calls, results):
    differing = set(hash_lines(calls, results)) ^ set(record_of(script).read_text().splitlines())
    if differing:
        names = ", ".join(sorted({line.split()[0] for line in differing}))
        print(f"These results aren't the approved ones: {names}.")
        print(f"If you meant to change them, run test/{script}.py --approve beside its reference.")
    return not differing
