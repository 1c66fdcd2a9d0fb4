// Lets text.py read and write numbers. Each line of input is a command, a type and a text,
// with a tab between them. Each line of output is the answer, or why the text was refused.
import big
import complex { Complex, ComplexOver, Digits, ParseError, Places }
import io

data BadLine { line: Text }

// `read` prints the number the ordinary way. `write:DIGITS:PLACES` gives both forms of it, and then
// the magnitude and the angle that the polar form was rounded from.
fn convert<T: Float + Ordered>(command: Str, text: Str) -> Text? {
  z = Complex<T>.parse(text)
  match command.split(':').list() {
    ["read"] => "{z.to_f64()}"
    ["write", digits_text, places_text] => {
      digits = try Digits.of(try digits_text.to_int())
      places = try Places.of(try places_text.to_int())
      forms = "{z.rectangular_text(digits, :j)} {z.polar_text(digits, places)}"
      "{forms} {F64(z.abs())} {F64(z.arg_degrees())}"
    }
    else => none
  }
}

fn answer(line: Str) -> Text? {
  [command, kind, text] = line.split_n('\t', 3) else return none
  match kind {
    "F64" => convert<F64>(command, text)
    "F32" => convert<F32>(command, text)
    "i8" => ComplexOver<i8>.parse(text).rectangular_text()
    "i128" => ComplexOver<i128>.parse(text).rectangular_text()
    "big" => ComplexOver<big.Integer>.parse(text).rectangular_text()
    else => none
  }
}

fn main() {
  input = io.read_stdin().utf8_lossy()
  for line in input.lines() {
    output = answer(line) catch ParseError(reason) { some(Text(reason.name)) }
    Console.print(output else fail BadLine { line })
  }
}
