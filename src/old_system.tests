const sample = `{"id":"A-1","date":"2026-11-03","customer":"Lupita","total":20.50,"lines":[{"sku":"JABON","quantity":2,"price":10.25}]}`

test "an invoice is read exactly" {
  invoice = parse(sample)
  expect invoice.lines == [Line { sku: "JABON", quantity: 2, price: 10.25, free: false }]
  expect invoice.total == 20.50 and invoice.discounts.is_empty()
}

test "a quantity is judged by its value" {
  written = each("2.0", "2.000000000000000000000000", "0.2e1")
  expect parse(sample.replace(":2,", ":{written},")) == parse(sample)
}

test "nothing is rounded, guessed or skipped" {
  (before, after) = each(
    ("10.25", "10.255"),
    ("10.25", "-10.25"),
    (":2,", `:2,"amount":20.505,`),
    (":2,", ":0,"),
    (":2,", ":-2,"),
    (":2,", ":2.0005,"),
    (":2,", ":1000000000000.001,"),
    (":2,", `:2,"fre":true,`),
    (":2,", `:2,"quantity":3,`),
    ("A-1", " "),
    ("11-03", "11-31"),
    (`{"sku":"JABON","quantity":2,"price":10.25}`, ""),
  )
  expect parse(sample.replace(before, after)) fails :unreadable(_)
}

const full_sample = `{"id":"A-1","date":"2026-11-03","customer":"Lupita","total":1,`
  + `"lines":[{"sku":"A","quantity":1,"price":1},{"sku":"B","quantity":1,"price":1}],`
  + `"discounts":[{"name":"a","amount":1,"only":["A"]}]}`

fn why_unreadable(source: [u8]) -> Text? {
  _ = parse(source) catch refusal {
    if refusal is :unreadable(why) { return why }
  }

  none
}

// Each place that a field can be added, by the field that would follow it.
table Place   | next: Str   | path: Str       | known: Str {
  invoice     | `"total"`   | ""              | "id date customer lines discounts total"
  first_line  | `"sku":"A"` | "lines[0]."     | "sku quantity price amount free"
  second_line | `"sku":"B"` | "lines[1]."     | "sku quantity price amount free"
  discount    | `"only"`    | "discounts[0]." | "name amount only"
}

fn with_field(place: Place, written_name: Str, value: Str = "1") -> Text {
  full_sample.replace(place.next, "{written_name}:{value},{place.next}")
}

type ShortName = Text where it.size <= 16

test "any unknown field is named, with its place" (
  name: ShortName,
  place: Place,
  value: json.Sample,
) {
  if place.known.words().has(name) { return }
  why = why_unreadable(with_field(place, json.quote(name), value.tree().json())) else ""
  shown =
    name.char_list().map(c => if Int(c) is 0..=31 | 127 { "\u{fffd}" } else { "{c}" }).join("")
  named = "\"{place.path}{shown}\": isn't a known field"
  expect why == named or place.known.words().any(near => why == "{named}. Did you mean {near}?")
}

test "a field's name is given as it reads, and only a very long one is cut short" {
  (written, shown) = each(
    (Text("año"), Text("año")),
    (`a\u00f1o`, "año"),
    ("a\u{7f}b" + `\n\u007f`, "a\u{fffd}b\u{fffd}\u{fffd}"),
    ("x".repeat(100), "x".repeat(100)),
    ("ñ".repeat(51), "ñ".repeat(50) + "..."),
    (`\u00f1`.repeat(17), `\u00f1`.repeat(16) + `\u00...`),
  )
  expect why_unreadable(with_field(:invoice, "\"{written}\"")) == "\"{shown}\": isn't a known field"
}

test "other faults in a field name it too" {
  expect why_unreadable(full_sample.replace(`"sku":"B",`, "")) == `"lines[1].sku": is needed`
  expect why_unreadable(full_sample.replace("Lupita", `\ud800`))
    == `"customer": has half of a surrogate pair`
}

// Only the caller knows which line of the file this is.
test "no damage gives a reason with a line number" {
  byte =
    each(Int('x'), Int('\r'), Int('"'), Int('\\'), Int(','), Int('}'), Int(']'), Int('1'), 0xff)
  for at in 0..full_sample.size {
    for end in at..=at + 1 {
      source = concat([full_sample.bytes[..at], [u8(byte)], full_sample.bytes[end..]])
      why = why_unreadable(source) else continue
      expect not ["line 0", "line 1", "line 2"].any(place => why.contains(place))
    }
  }
}
