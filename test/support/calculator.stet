// Lets the scripts call the package on floats. Each line of input is a function's name and the
// parts of two numbers, and each line of output is the parts of the result. A part is a float's
// bits, in decimal. A function of one number ignores the second.
import complex { Complex, Degree }
import io

data BadLine { line: Text }

fn evaluate(name: Str, z: Complex, w: Complex) -> Complex? {
  match name {
    "times" => z * w
    "over" => z / w
    "real_over" => w.re / z
    "reciprocal" => z.reciprocal()
    "polar" => Complex(z.abs(), z.arg())
    "from_polar" => Complex.from_polar(z.re, z.im)
    "degrees" => Complex(z.arg_degrees(), 0.0)
    "from_degrees" => Complex.from_polar_degrees(z.re, z.im)
    "sqrt" => z.sqrt()
    "exp" => z.exp()
    "ln" => z.ln()
    "sin" => z.sin()
    "cos" => z.cos()
    "tan" => z.tan()
    "sinh" => z.sinh()
    "cosh" => z.cosh()
    "tanh" => z.tanh()
    "asin" => z.asin()
    "acos" => z.acos()
    "atan" => z.atan()
    "asinh" => z.asinh()
    "acosh" => z.acosh()
    "atanh" => z.atanh()
    "powi" => z.powi(try w.re.to_int())
    "powf" => z.powf(w.re)
    "pow" => z.pow(w)
    "root" => z.root(try Degree.of(try w.re.to_int()))
    else => none
  }
}

fn parse_number(re: Str, im: Str) -> Complex? {
  Complex(F64.from_bits(try re.to_u64()), F64.from_bits(try im.to_u64()))
}

fn answer(line: Str) -> Complex? {
  [name, a, b, x, y] = line.words().list() else return none
  evaluate(name, try parse_number(a, b), try parse_number(x, y))
}

fn main() {
  input = io.read_stdin().utf8_lossy()
  for line in input.lines() {
    result = answer(line) else fail BadLine { line }
    Console.print("{result.re.bits()} {result.im.bits()}")
  }
}
