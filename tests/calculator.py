"""Builds calculator.stet and calls it, for the scripts in test/."""

import os
import struct
import subprocess
import tempfile


def evaluate(calls):
    """Returns the package's result for each (name, z, w)."""
    lines = (
        "%s %d %d %d %d\n"
        % (name, *struct.unpack("4Q", struct.pack("4d", z.real, z.imag, w.real, w.imag)))
        for name, z, w in calls
    )
    with tempfile.TemporaryDirectory() as folder:
        program = os.path.join(folder, "calculator")
        subprocess.run(["stet", "build", "tests/calculator.stet", "-o", program], check=True)
        output = subprocess.check_output([program], input="".join(lines), text=True)

    results = [
        complex(*struct.unpack("2d", struct.pack("2Q", *map(int, line.split()))))
        for line in output.splitlines()
    ]
    assert len(results) == len(calls)
    return results
