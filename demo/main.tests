import system { FakeLog, FakeStdout }

// The circuit and the map were checked against their textbook formulas in real numbers.
test "the demo prints its results" {
  var stdout = FakeStdout.new()
  with Console = edit stdout, Log = FakeLog.new() { main() }
  expect stdout.out.utf8_lossy() == """
    100 Hz: 50.4 ohms at 7.2 degrees
    1500 Hz: 845.0 ohms at 86.6 degrees
    10000 Hz: 52.6 ohms at -18.1 degrees
    45N 3E: 5008.1 km north, 235.9 km east
    The fourth roots of 16: [2+0i, -0+2i, -2-0i, 0-2i]
    Either side of a cut: 0+2i, 0-2i
    (3+4i)(5+6i) in integers: -9, 38
    The same modulo 7: 5, 3

    """
}
