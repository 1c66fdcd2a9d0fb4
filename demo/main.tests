import system { FakeLog, FakeStdout }

// The circuit and the map were checked against their textbook formulas in real numbers.
test "the demo prints its results" {
  var stdout = FakeStdout.new()
  with Console = edit stdout, Log = FakeLog.new() { expect main() == 0 }
  expect stdout.out.utf8_lossy() == """
    100 Hz: 50+6.308j = 50.4∠7.2° ohms, which draws 4.56∠-127.2° A
    1500 Hz: 50+843.5j = 845∠86.6° ohms, which draws 0.272∠153.4° A
    10000 Hz: 50-16.33j = 52.6∠-18.1° ohms, which draws 4.37∠-101.9° A
    45N 3E: 5008.1 km north, 235.9 km east
    The fourth roots of 16: [2+0i, -0+2i, -2-0i, 0-2i]
    Either side of a cut: 0+2i, 0-2i
    (3+4i)(5+6i) in integers: -9+38i
    The same modulo 7: 5, 3

    """
}
