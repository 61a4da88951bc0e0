// Which ids a line that can't be read counts under, and so which invoices it keeps out.
import csv
import ./runs { one_soap, repeated, run, unreadable }

test "damage to one invoice leaves the next alone" (position: u8, new_byte: u8?) {
  var damaged = one_soap("A", "116").into_bytes()
  at = Int(position) % damaged.size
  if new_byte is some(byte) { damaged[at] = byte } else { damaged.truncate(at) }
  results = run(concat([damaged, "\n", one_soap("next", "116")]))
  expect results.imported.cells("invoice").has("next")
}

// Returns the ids that are imported when a good invoice 1001 follows this line.
fn imported_with_twin(line: [u8]) -> List<Text> {
  run(concat([line, "\n", one_soap("1001", "116")])).imported.cells("invoice")
}

test "whatever comes before an id, it keeps that id out" (position: u8, junk: List<u8>) {
  other = one_soap("B", "116").bytes
  cut = other[..Int(position) % other.size]
  imported = imported_with_twin(concat([cut, junk, one_soap("1001", "116")]))

  // A line break in the junk may leave B whole, on a line of its own.
  expect imported.is_empty() or (junk.has('\n') and imported == ["B"])
}

test "a whole invoice before a repeated id is imported only if it has its own line" {
  input = one_soap("B", "116") + one_soap("1001", "116")
  expect imported_with_twin(input) == ["B"]
  expect imported_with_twin(input.replace("\n", "")).is_empty()
}

test "whatever follows an id, it keeps that id out" (position: u8, junk: List<u8>, is_cut: Bool) {
  (start, some(rest)) = one_soap("1001", "232").bytes.cut(',') else panic("it has a comma")
  at = Int(position) % rest.size
  end = if is_cut { at } else { rest.size }
  expect imported_with_twin(concat([start, ",", rest[..at], junk, rest[at..end]])).is_empty()
}

test "an id counts wherever an invoice on the line gives it" {
  other = one_soap("B", "116").replace("\n", "")
  deep = "[".repeat(200) + "]".repeat(200)
  before = each("", other, "[{other},")
  earlier = each(
    "",
    `"customer":{`,
    `"id":"B",`,
    `"customer":"\"}\\",`,
    `"total":,`,
    `"lines":` + deep + ",",
  )
  id = each(`"id":"1001"`, `"id" : 1001`, `"id":1.001e3`, `"\u0069d":"\u0031001"`)
  later = each("", `}`, `.`, `,"id":"B"}`)
  expect imported_with_twin(concat([before, `{`, earlier, id, later])).is_empty()
}

test "a line that isn't UTF-8 is set aside under its id, and keeps its twin out" {
  latin1 = one_soap("A", "232").bytes.replace("ñ", [0xf1])
  results = run(concat([latin1, one_soap("A", "116")]))
  expect results.imported.rows.is_empty()
  expect results.reasons.cells("input_line invoice reason")[0]
    == "1 | A | it can't be read: must be JSON in UTF-8"
}

test "an invoice that follows a cut one on its line keeps its twin out" {
  twin = one_soap("B-2", "116")
  input = `{"id":"A-1","date":"2026-11-03",` + twin + twin + one_soap("C-3", "116")
  results = run(input)
  expect results.imported.cells("invoice") == ["C-3"]
  expect results.refusals() == ["1 | A-1 | {unreadable}", "2 | B-2 | {repeated}"]
}

test "a stray quote, capitals or a wrapper doesn't hide an id" {
  lines = [
    one_soap("B-2", "116").replace(`{"id"`, `{"customer":"Tubos 3" SA","id"`),
    one_soap("B-2", "116"),
    one_soap("B-3", "116").replace(`"id"`, `"ID"`),
    one_soap("B-3", "116"),
    `{"invoice":` + one_soap("B-4", "116").replace("\n", "}\n"),
    one_soap("B-4", "116"),
    one_soap("C-3", "116"),
  ]
  results = run(lines.join(""))
  expect results.imported.cells("invoice") == ["C-3"]
  expect results.refusals() == [
    "1 | B-2 | {unreadable}",
    "2 | B-2 | {repeated}",
    "3 | B-3 | {unreadable}",
    "4 | B-3 | {repeated}",
    "5 | B-4 | {unreadable}",
    "6 | B-4 | {repeated}",
  ]
}

test "an id that's cut short hides no other, and keeps nothing out" {
  twin = one_soap("B-2", "116")
  input = `{"id":"A-` + twin + twin + `{"id":"C-` + "\n" + one_soap("C-3", "116")
  results = run(input)
  expect results.imported.cells("invoice") == ["C-3"]
  expect results.refusals()[1..] == ["2 | B-2 | {repeated}", "3 |  | {unreadable}"]
}

table Debris   | written: Str {
  quote        | `"`
  backslash    | `\`
  open_object  | `{`
  close_object | `}`
  open_list    | `[`
  comma        | `,`
  field        | `"invoice":`
  cut_text     | `"customer":"Lu`
  no_value     | `"id":,`
  broken_text  | `"id":"\x"`
}

table IdField | written: Str              | id: Str {
  plain       | `"id":"A"`                | "A"
  capitals    | `"ID":"B"`                | "B"
  spaced      | "\"Id\" \t: \"C\""        | "C"
  escaped     | `"\u0069\u0044":"\u0044"` | "D"
  number      | `"iD":1001`               | "1001"
  negative    | `"id":-7`                 | "-7"
  with_point  | `"id":12.0`               | "12"
}

type Scrap = debris(Debris) | id(IdField)

test "a damaged line counts under just the ids that it shows" (scraps: List<Scrap>) {
  var line = "?", shown = List<Text>()
  for scrap in scraps {
    match scrap {
      :debris(debris) => line.add(debris.written)
      :id(field) => {
        line.add(field.written)
        shown.push(field.id)
      }
    }
  }

  ids = IdField.all.map(field => Text(field.id))
  twins = ids.map(id => one_soap(id, "116")).join("")
  results = run("{line}\n{twins}")
  expect results.imported.cells("invoice") == ids.filter(id => not shown.has(id))
  expect csv.unescape_formula(results.reasons.cells("invoice")[0]) == (shown.first() else "")
}

test "what only looks like an invoice's id keeps nothing out" {
  line = each(
    `{"customer":"\"id\":\"1001\"","id":"B"}`,
    `{"customer":"id","1001":0}`,
    `{"id":"10011"}`,
    `{"id":"1001`,
    `{"id":1001.5}`,
    `{"id":1001e1}`,
    `{"paid":"1001"}`,
  )
  expect imported_with_twin(line) == ["1001"]
}
