"""Lets the scripts call the package, through the two Stet programs in this folder."""

import os
import struct
import subprocess
import tempfile


def run(name, lines):
    """Builds a program in this folder, and returns its answer to each line."""
    source = os.path.join(os.path.dirname(__file__), name)
    text = "".join(line + "\n" for line in lines)
    with tempfile.TemporaryDirectory() as folder:
        program = os.path.join(folder, "program")
        subprocess.run(["stet", "build", source, "-o", program], check=True)
        output = subprocess.check_output([program], input=text, encoding="utf-8", timeout=120)
    answers = output.splitlines()
    assert len(answers) == len(lines)
    return answers


def calculate(calls):
    """Returns calculator.stet's result for each (name, z, w)."""
    lines = [
        "%s %d %d %d %d"
        % (name, *struct.unpack("4Q", struct.pack("4d", z.real, z.imag, w.real, w.imag)))
        for name, z, w in calls
    ]
    return [
        complex(*struct.unpack("2d", struct.pack("2Q", *map(int, answer.split()))))
        for answer in run("calculator.stet", lines)
    ]


def convert(requests):
    """Returns converter.stet's answer to each (command, type, text)."""
    return run("converter.stet", ["\t".join(request) for request in requests])
