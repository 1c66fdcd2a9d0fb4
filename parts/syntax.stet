// The forms that a complex number's text can take. This only finds its two numbers, and leaves them
// as text, so that a mistake anywhere is reported before a number that's too large.
import scan { Scanner }

// A real number. Its size is a decimal with an optional exponent, "Infinity" or "NaN".
pub data Number { is_negative: Bool, size: Str }

pub type Form = rectangular(Number, Number) | polar(Number, Number)

// A real or an imaginary part.
type Term { number: Number, is_imaginary: Bool }

pub const space = ascii_set(" ")

const digits = ascii_set("0123456789")

pub fn Number.is_plain_digits(self) -> Bool { @size.bytes.all(byte => byte.is_digit()) }

// Returns none if the text is malformed.
pub fn form_of(text: Str) -> Form? {
  var scanner = scan.new(text.trim_chars(space))
  form = try eat_form(edit scanner)
  if scanner.is_at_end() { form } else { none }
}

fn eat_form(edit scanner: Scanner) -> Form? {
  missing = Number { is_negative: false, size: "0" }
  first = try eat_term(edit scanner, eat_sign(edit scanner) == '-')
  if first.is_imaginary { return :rectangular(missing, first.number) }
  if scanner.is_at_end() { return :rectangular(first.number, missing) }

  scanner.skip_while(space)
  if scanner.eat("∠") or scanner.eat("@") {
    scanner.skip_while(space)
    is_negative = eat_sign(edit scanner) == '-'
    angle = Number { is_negative, size: try eat_size(edit scanner) }
    _ = scanner.eat("°")
    return :polar(first.number, angle)
  }

  sign = try eat_sign(edit scanner)
  scanner.skip_while(space)
  second = try eat_term(edit scanner, sign == '-')
  if second.is_imaginary { :rectangular(first.number, second.number) } else { none }
}

fn eat_term(edit scanner: Scanner, is_negative: Bool) -> Term? {
  if eat_unit(edit scanner) {
    size = eat_size(edit scanner) else "1"
    return Term { number: Number { is_negative, size }, is_imaginary: true }
  }

  number = Number { is_negative, size: try eat_size(edit scanner) }
  Term { number, is_imaginary: eat_unit(edit scanner) }
}

fn eat_unit(edit scanner: Scanner) -> Bool { scanner.eat("i") or scanner.eat("j") }

fn eat_sign(edit scanner: Scanner) -> u8? {
  if scanner.eat("+") { '+' } else if scanner.eat("-") { '-' } else { none }
}

// Consumes nothing unless it finds a number.
fn eat_size(edit scanner: Scanner) -> Str? {
  var ahead = scanner
  if not (ahead.eat("Infinity") or ahead.eat("NaN") or eat_decimal(edit ahead)) { return none }
  start = scanner.offset()
  scanner = ahead
  scanner.text_since(start)
}

fn eat_decimal(edit scanner: Scanner) -> Bool {
  has_whole = eat_digits(edit scanner)
  has_fraction = scanner.eat(".") and eat_digits(edit scanner)
  if not has_whole and not has_fraction { return false }
  if not scanner.eat("e") and not scanner.eat("E") { return true }
  _ = eat_sign(edit scanner)
  eat_digits(edit scanner)
}

fn eat_digits(edit scanner: Scanner) -> Bool { not scanner.eat_while(digits).is_empty() }
