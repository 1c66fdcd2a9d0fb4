"""Builds calculator.stet and calls it, for the scripts in test/."""

import os
import struct
import subprocess
import tempfile


def run(source, text):
    """Builds a program, and returns what it prints for this input."""
    with tempfile.TemporaryDirectory() as folder:
        program = os.path.join(folder, "program")
        subprocess.run(["stet", "build", source, "-o", program], check=True)
        return subprocess.check_output([program], input=text, encoding="utf-8", timeout=120)


def evaluate(calls):
    """Returns the package's result for each (name, z, w)."""
    lines = (
        "%s %d %d %d %d\n"
        % (name, *struct.unpack("4Q", struct.pack("4d", z.real, z.imag, w.real, w.imag)))
        for name, z, w in calls
    )
    output = run("tests/calculator.stet", "".join(lines))
    results = [
        complex(*struct.unpack("2d", struct.pack("2Q", *map(int, line.split()))))
        for line in output.splitlines()
    ]
    assert len(results) == len(calls)
    return results
