// A program that uses the package, for a circuit, a map, roots and exact arithmetic.
import complex { Arithmetic, Complex, ComplexOver, i }
import math { tau }

// The impedance in ohms of a 50 ohm resistor, in series with a 10 mH coil that has a 1 µF capacitor
// across it.
fn impedance(hertz: F64) -> Complex {
  s = i * tau * hertz
  coil = s * 10e-3
  capacitor = 1 / (s * 1e-6)
  50 + coil * capacitor / (coil + capacitor)
}

// The transverse Mercator projection of a sphere is a conformal map of the ordinary one. This
// returns kilometers north of the equator and east of the central meridian, as the two parts.
fn transverse_mercator(latitude: F64, longitude: F64) -> Complex {
  mercator = Complex(latitude.to_radians().tan().asinh(), longitude.to_radians())
  6371 * mercator.tanh().asin()
}

// A numeric type of our own, the integers modulo 7.
data Mod7 { value: Int }

fn Mod7.new(n: Int) -> Mod7 { Mod7 { value: n.floor_mod(7) } }

Mod7 is Arithmetic {
  fn add(self, other: Mod7) -> Mod7 { Mod7(@value + other.value) }
  fn sub(self, other: Mod7) -> Mod7 { Mod7(@value - other.value) }
  fn mul(self, other: Mod7) -> Mod7 { Mod7(@value * other.value) }
  fn neg(self) -> Mod7 { Mod7(-@value) }
}

fn main() {
  volts = Complex<F64>.parse("230∠-120°")
  for hertz in [100.0, 1500.0, 10_000.0] {
    ohms = impedance(hertz)
    both_forms = "{ohms.rectangular_text(4, :j)} = {ohms.polar_text(4, 1)}"
    Console.print("{hertz} Hz: {both_forms} ohms, which draws {(volts / ohms).polar_text(3, 1)} A")
  }

  place = transverse_mercator(45, 3)
  Console.print("45N 3E: {place.re.to_fixed(1)} km north, {place.im.to_fixed(1)} km east")

  Console.print("The fourth roots of 16: {Complex(16.0, 0.0).roots(4)}")
  Console.print("Either side of a cut: {Complex(-4.0, 0.0).sqrt()}, {Complex(-4.0, -0.0).sqrt()}")

  whole = ComplexOver(3, 4).mul(ComplexOver(5, 6))
  Console.print("(3+4i)(5+6i) in integers: {whole.rectangular_text()}")

  modular = ComplexOver(Mod7(3), Mod7(4)).mul(ComplexOver(Mod7(5), Mod7(6)))
  Console.print("The same modulo 7: {modular.re.value}, {modular.im.value}")
}
