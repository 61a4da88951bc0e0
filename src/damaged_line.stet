// Finds the invoice ids on a line that can't be read. It may be cut short, be in another encoding
// or hold several invoices, so a JSON parser won't do.
import decimal
import json
import scan { Scanner }

const blank = ascii_set(" \t\r")
const digits = ascii_set("0123456789")

// Returns each text or whole number that follows an `"id":`, in order. Damage can leave quotes and
// braces unpaired, so every quote is tried as the start of one.
pub fn ids_in(source: [u8]) -> List<Text> {
  text = source.utf8_lossy()
  var ids = List<Text>()
  for at, byte in text.bytes {
    if byte == '"' and id_at_start(text[at..]) is some(id) { ids.push(id) }
  }

  ids
}

fn id_at_start(text: Str) -> Text? {
  // The name stops at the next quote, even an escaped one, or a line of \" would take square time.
  name_size = (try text[1..].find('"')) + 2
  name = try json.unquote(text[..name_size])
  if not name.equals_no_case_ascii("id") { return none }

  var scanner = scan.new(text[name_size..])
  scanner.skip_while(blank)
  if not scanner.eat(":") { return none }
  scanner.skip_while(blank)
  if scanner.peek() == '"' { eat_string(edit scanner) } else { eat_whole_number(edit scanner) }
}

// Digits are taken as they're written. A number with a point or an exponent goes by its value.
fn eat_whole_number(edit scanner: Scanner) -> Text? {
  start = scanner.offset()
  if not eat_digits_after(edit scanner, ["", "-"]) { return none }
  has_point = eat_digits_after(edit scanner, ["."])
  has_exponent = eat_digits_after(edit scanner, ["e", "e+", "e-", "E", "E+", "E-"])
  number = scanner.text_since(start)
  if has_point or has_exponent { "{try decimal.read(number, 0)}" } else { Text(number) }
}

// Reads one of these marks and the digits after it, or else nothing.
fn eat_digits_after(edit scanner: Scanner, marks: [Str]) -> Bool {
  for mark in marks {
    var ahead = scanner
    if ahead.eat(mark) and not ahead.eat_while(digits).is_empty() {
      scanner = ahead
      return true
    }
  }

  false
}

// Returns none if there's no string here, or it isn't closed, or it isn't valid JSON.
fn eat_string(edit scanner: Scanner) -> Text? {
  start = scanner.offset()
  if not scanner.eat("\"") { return none }
  while scanner.next() is some(char) and char != '"' {
    if char == '\\' { _ = scanner.next() }
  }

  json.try_decode<Text>(scanner.text_since(start))
}
