// Finds the invoice ids on a line that can't be read. It may be cut short, be in another encoding
// or hold several invoices, so a JSON parser won't do.
import json
import scan { Scanner }

const blank = ascii_set(" \t\r")
const digits = ascii_set("0123456789")

// Returns each text or whole number that an outermost object gives as its `id`, in order.
pub fn ids_in(source: [u8]) -> Set<Text> {
  text = source.utf8_lossy()
  var scanner = scan.new(text), ids = Set<Text>(), depth = 0
  while not scanner.is_at_end() {
    if scanner.peek() == '"' {
      is_id = eat_string(edit scanner) == "id" and depth <= 1
      if is_id and eat_value(edit scanner) is some(id) { ids.add(id) }
      continue
    }

    match scanner.next() {
      some('{') => depth += 1
      some('}') => depth -= 1
      else => {}
    }
  }

  ids
}

// Reads the colon and the value that follow a field's name.
fn eat_value(edit scanner: Scanner) -> Text? {
  scanner.skip_while(blank)
  if not scanner.eat(":") { return none }
  scanner.skip_while(blank)
  number = scanner.eat_while(digits)
  if number.is_empty() { eat_string(edit scanner) } else { Text(number) }
}

// Returns none if there's no string here, or it isn't closed, or it isn't valid JSON.
fn eat_string(edit scanner: Scanner) -> Text? {
  start = scanner.offset()
  if not scanner.eat("\"") { return none }
  while scanner.next() is some(char) and char != '"' {
    if char == '\\' { _ = scanner.next() }
  }

  json.try_decode<Text>(scanner.text_since(start))
}
