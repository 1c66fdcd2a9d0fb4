import complex { Complex, ParseError }
import ./helpers { c, edge_grid, inf, is_same, largest, samples, smallest }

fn parse(text: Str) -> Complex { Complex.parse(text) }

// Ordinary printing shows the sign of a zero, so this tells any two numbers apart.
fn reprinted(text: Str) -> Text { "{parse(text)}" }

test "rectangular text has a real part, an imaginary part or both" {
  expect reprinted("3") == "3+0i" and reprinted("-4") == "-4+0i" and reprinted("-0") == "-0+0i"
  expect reprinted("-4i") == "0-4i" and reprinted("+4i") == "0+4i" and reprinted("-0i") == "0-0i"
  expect reprinted("3+4i") == "3+4i" and reprinted("+3-4i") == "3-4i"
}

test "the unit is i or j, and comes after its number, before it or alone" {
  unit = each("i", "j")
  expect reprinted("3-4{unit}") == "3-4i" and reprinted("3-{unit}4") == "3-4i"
  expect reprinted("3-{unit}") == "3-1i" and reprinted("3+{unit}") == "3+1i"
  expect reprinted(unit) == "0+1i" and reprinted("-{unit}") == "0-1i"
  expect reprinted("-{unit}Infinity") == "0-Infinityi" and reprinted("{unit}NaN") == "0+NaNi"
}

test "a number is a decimal with an optional exponent, Infinity or NaN" {
  expect reprinted("1.5e3-2.5E-3i") == "1500-0.0025i" and reprinted("3e+4i") == "0+30000i"
  expect reprinted(".5+5.i") == "0.5+5i" and reprinted("007+j1e+02") == "7+100i"
  unchanged = each("1e+21+1e-7i", "-0-0i", "-Infinity+NaNi", "NaN-Infinityi")
  expect reprinted(unchanged) == unchanged
}

test "polar text gives the number that its two floats make" {
  text = each("230∠-120°", "230∠-120", "230@-120°", "+230 ∠ -1.2e2°", "  230@  -120 ")
  expect is_same(parse(text), Complex.from_polar_degrees(230.0, -120))
  expect reprinted("4 @ -180") == "-4-0i" and reprinted("4∠+180°") == "-4+0i"
  expect reprinted("4∠-0") == "4-0i" and reprinted("-2∠90") == "-0-2i"
  expect reprinted("Infinity∠NaN°") == "Infinity+NaNi"
  expect Complex<F32>.parse("0.1∠1e22") == Complex<F32>.from_polar_degrees(0.1, 1e22)
}

test "spaces may be at either end, and around what joins the two numbers" {
  expect parse(each("30 + j40", " 30+40i", "30+40i  ", "30  +40i", "30+  j40")) == c(30, 40)
  text =
    each("- 3", "3+4 i", "3+j 4", "3 i", "1 0", "1 e3", "1e +3", "5∠- 30", "5∠30 °", "\t3", "3\n")
  expect parse(text) fails ParseError.malformed
}

test "text with nothing but spaces is empty" {
  expect parse(each("", " ", "   ")) fails ParseError.empty
}

test "anything else is malformed, even if a number in it is too large" {
  texts = """
    3+4 4i+3 3+-4i j4j 1e+i 5∠ 1e999+x 1e999∠ 1e999+1e999 + --3 3+ . .i j. j1e e3 1.2.3 1_000 0x10
    inf nan infinity 3+4I ii j-4 i+i 3+4i+5i ∠30 5i∠30 5∠30i 5∠j 5∠30°° 5° 3+4i° 5∠@3 ٣
    """
  text = each(texts.words().list())
  expect parse(text) fails ParseError.malformed
}

test "a number that's too large for its type is refused" {
  text = each("1e999i", "-1e309", "1-j1.7976931348623159e308", "1e999∠0", "1∠1e999", "NaN+1e999i")
  expect parse(text) fails ParseError.too_large
  expect parse("1e99999999999999999999") fails ParseError.too_large
  expect Complex<F32>.parse(each("1e39", "1∠-1e39", "3.4028236e38i")) fails ParseError.too_large
  expect parse("1.7976931348623158e308").re == largest and parse("-Infinity").re == -inf
}

test "a number becomes the nearest float of its size" {
  expect "{Complex<F32>.parse("1.00000005960464477539062500001")}" == "1.0000001+0i"
  expect "{Complex<F32>.parse("1.000000059604644775390625-1e-46i")}" == "1-0i"
  expect reprinted("1-1e-999i") == "1-0i" and reprinted("-1e-99999999999999999999") == "-0+0i"
  expect parse("2.5e-324").re == smallest and parse("2.4e-324").re == 0
}

test "what's printed reads back as the very same number" (seed: u64) {
  for z in edge_grid + samples(seed, 80) + samples(seed, 150) + samples(seed, 1074) {
    narrow = Complex<F32>.nearest(z)
    expect is_same(parse("{z}"), z)
    expect is_same(Complex<F32>.parse("{narrow}"), narrow)
  }
}

fn refusal(text: Str) -> Text? {
  _ = parse(text) catch reason { return "{reason}" }
  none
}

test "a refusal says why" {
  expect refusal("   ") == "the text is empty"
  expect refusal("3+4") == "the text isn't a complex number"
  expect "{ParseError.too_large}" == "a number in the text is too large"
}
