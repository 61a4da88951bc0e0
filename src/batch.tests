import json
import ./runs { invoice_text, line_text, one_soap, repeated, run, sale, unreadable }
import ./samples { example_rules }

test "an invoice that's set aside is explained and kept, and the rest go on" {
  unmatched = one_soap("A", "99") + "oops\n"
  results = run(unmatched + one_soap("B", "116"))
  expect (results.accepted, results.set_aside) == (1, 2)
  expect results.imported.text.lines()[1..]
    == [`B,2026-11-03,"Peña, S.A.",116.00,1,JABON,1,100.00,0.00,0.000000,0.160000`]
  expect results.account.rows.size == 1
  expect results.originals == unmatched
  expect results.refusals() == [
    "1 | A | no prices within the allowed adjustment were found that come to 99.00",
    "2 |  | {unreadable}",
  ]
}

test "invoices with the same id are all set aside, even if one can't be read" {
  input = one_soap("A", "116") + one_soap("A", each("116", "232", "-1", `116,"total":116`))
  results = run(input)
  expect results.imported.rows.is_empty() and results.set_aside == 2
  expect results.refusals()[0] == "1 | A | {repeated}"
}

test "a line that isn't UTF-8 is set aside under its id, and keeps its twin out" {
  latin1 = one_soap("A", "232").bytes.replace("ñ", [0xf1])
  results = run(concat([latin1, one_soap("A", "116")]))
  expect results.imported.rows.is_empty()
  expect results.reasons.cells("input_line invoice reason")[0]
    == "1 | A | it can't be read: must be JSON in UTF-8"
}

test "the reason for an unknown field names it, and no other line of the file" {
  free_case = `,{"sku":"JABON","quantity":1,"price":116,"gratis":true}]`
  input = one_soap("M-7", "116")
    + one_soap("M-8", "116").replace(`"lines"`, `"folio":"77","lines"`)
    + one_soap("M-9", "116").replace("]", free_case)
    + one_soap("M-10", "116").replace(`"lines"`, `"discount":[],"lines"`)
  results = run(input)
  expect results.accepted == 1
  expect results.reasons.cells("input_line invoice reason") == [
    `2 | M-8 | it can't be read: "folio": isn't a known field`,
    `3 | M-9 | it can't be read: "lines[1].gratis": isn't a known field`,
    `4 | M-10 | it can't be read: "discount": isn't a known field. Did you mean discounts?`,
  ]
}

test "blank lines, CR LF and a byte-order mark are allowed" {
  input = "\u{feff}{one_soap("A", "116")}\n{one_soap("B", "99")}".replace("\n", "\r\n")
  results = run(input)
  expect (results.accepted, results.set_aside) == (1, 1)
  expect results.reasons.cells("input_line invoice") == ["3 | B"]
}

test "a spreadsheet can't run an id as a formula" {
  results = run(one_soap("=A", "116") + one_soap("=B", "99"))
  expect results.account.cells("invoice") == ["'=A"]
  expect results.reasons.cells("invoice") == ["'=B"]
}

test "an id that looks like a number has no mark in the clerks' files" {
  input = ["E1234", "00123", "=1+1"].map(id => one_soap(id, "116")).join("")
    + one_soap("E-12", "116").replace(`"total":116`, `"total":117`)
  results = run(input)
  expect results.imported.cells("invoice") == ["E1234", "00123", "=1+1"]
  expect results.account.cells("invoice") == ["E1234", "00123", "'=1+1"]
  expect results.reasons.cells("invoice reason")
    == ["E-12 | its total is 117.00, but its lines less its discounts come to 116.00"]
}

table IdPart     | text: Str {
  letter         | "E"
  zero           | "0"
  digits         | "1234567"
  dash           | "1-"
  plus           | "E+"
  point          | "."
  slash          | "/"
  space          | " "
  apostrophe     | "'"
  truth          | "TRUE"
  separator_hint | "sep="
}

// Returns how an id reads in import.csv, account.csv and set-aside.csv.
fn readings_of(id: Str) -> List<Text> {
  escaped = json.quote(id)
  written = escaped[1..escaped.size - 1]
  accepted = run(one_soap(written, "116"))
  [
    accepted.imported.cells("invoice")[0],
    accepted.account.cells("invoice")[0],
    run(one_soap(written, "99")).reasons.cells("invoice")[0],
  ]
}

test "an id reads the same in all three files, unless it's a formula" (parts: List<IdPart>) {
  id = parts.map(part => part.text).join("") + "7"
  expect readings_of(id) == [id, id, id]
  for sign in ["=", "+", "-", "@"] {
    formula = "{sign}A{id}"
    expect readings_of(formula) == [formula, "'{formula}", "'{formula}"]
  }
}

test "a signed number has no mark, and a formula after a separator has its own" {
  (id, shown) = each(("-12", "-12"), ("A;=1", "A;'=1"), ("'=1", "'=1"), ("'1,\"\n", "'1,\"\n"))
  expect readings_of(id) == [id, shown, shown]
}

test "the other columns keep their marks" {
  var rules = example_rules()
  rules.catalog["007"] = rules.catalog["JABON"]
  input = one_soap("A\\n", "116") + one_soap("'007", "116").replace("JABON", "007")
  expect run(input, rules).account.cells("invoice old_line old_sku")[1] == "'007 | 1 | '007"
}

test "damage to one invoice leaves the next alone" (position: u8, new_byte: u8?) {
  var damaged = one_soap("A", "116").into_bytes()
  at = Int(position) % damaged.size
  if new_byte is some(byte) { damaged[at] = byte } else { damaged.truncate(at) }
  results = run(concat([damaged, "\n", one_soap("next", "116")]))
  expect results.imported.cells("invoice").has("next")
}

fn imports_twin_of(line: [u8]) -> Bool {
  run(concat([line, "\n", one_soap("1001", "116")])).accepted > 0
}

test "whatever follows an id, it keeps that id out" (position: u8, junk: List<u8>, is_cut: Bool) {
  (start, some(rest)) = one_soap("1001", "232").bytes.cut(',') else panic("it has a comma")
  at = Int(position) % rest.size
  end = if is_cut { at } else { rest.size }
  expect not imports_twin_of(concat([start, ",", rest[..at], junk, rest[at..end]]))
}

test "an id counts wherever an invoice on the line gives it" {
  other = one_soap("B", "116").replace("\n", "")
  deep = "[".repeat(200) + "]".repeat(200)
  before = each("", other, "[{other},")
  earlier = each(
    "",
    `"customer":{`,
    `"id":"B",`,
    `"customer":"\"}\\",`,
    `"total":,`,
    `"lines":` + deep + ",",
  )
  id = each(`"id":"1001"`, `"id" : 1001`, `"id":1.001e3`, `"\u0069d":"\u0031001"`)
  later = each("", `}`, `.`, `,"id":"B"}`)
  expect not imports_twin_of(concat([before, `{`, earlier, id, later]))
}

test "an invoice that follows a cut one on its line keeps its twin out" {
  twin = one_soap("B-2", "116")
  input = `{"id":"A-1","date":"2026-11-03",` + twin + twin + one_soap("C-3", "116")
  results = run(input)
  expect results.imported.cells("invoice") == ["C-3"]
  expect results.refusals() == ["1 | A-1 | {unreadable}", "2 | B-2 | {repeated}"]
}

test "a stray quote, capitals or a wrapper doesn't hide an id" {
  lines = [
    one_soap("B-2", "116").replace(`{"id"`, `{"customer":"Tubos 3" SA","id"`),
    one_soap("B-2", "116"),
    one_soap("B-3", "116").replace(`"id"`, `"ID"`),
    one_soap("B-3", "116"),
    `{"invoice":` + one_soap("B-4", "116").replace("\n", "}\n"),
    one_soap("B-4", "116"),
    one_soap("C-3", "116"),
  ]
  results = run(lines.join(""))
  expect results.imported.cells("invoice") == ["C-3"]
  expect results.refusals() == [
    "1 | B-2 | {unreadable}",
    "2 | B-2 | {repeated}",
    "3 | B-3 | {unreadable}",
    "4 | B-3 | {repeated}",
    "5 | B-4 | {unreadable}",
    "6 | B-4 | {repeated}",
  ]
}

test "an id that's cut short hides no other, and keeps nothing out" {
  twin = one_soap("B-2", "116")
  input = `{"id":"A-` + twin + twin + `{"id":"C-` + "\n" + one_soap("C-3", "116")
  results = run(input)
  expect results.imported.cells("invoice") == ["C-3"]
  expect results.refusals()[1..] == ["2 | B-2 | {repeated}", "3 |  | {unreadable}"]
}

table Debris   | written: Str {
  quote        | `"`
  backslash    | `\`
  open_object  | `{`
  close_object | `}`
  open_list    | `[`
  comma        | `,`
  field        | `"invoice":`
  cut_text     | `"customer":"Lu`
  no_value     | `"id":,`
  broken_text  | `"id":"\x"`
}

table IdField | written: Str              | id: Str {
  plain       | `"id":"A"`                | "A"
  capitals    | `"ID":"B"`                | "B"
  spaced      | "\"Id\" \t: \"C\""        | "C"
  escaped     | `"\u0069\u0044":"\u0044"` | "D"
  number      | `"iD":1001`               | "1001"
  negative    | `"id":-7`                 | "-7"
  with_point  | `"id":12.0`               | "12"
}

type Scrap = debris(Debris) | id(IdField)

test "a damaged line counts under just the ids that it shows" (scraps: List<Scrap>) {
  var line = "?", shown = List<Text>()
  for scrap in scraps {
    match scrap {
      :debris(debris) => line.add(debris.written)
      :id(field) => {
        line.add(field.written)
        shown.push(field.id)
      }
    }
  }

  ids = IdField.all.map(field => Text(field.id))
  twins = ids.map(id => one_soap(id, "116")).join("")
  results = run("{line}\n{twins}")
  expect results.imported.cells("invoice") == ids.filter(id => not shown.has(id))
  expect csv.unescape_formula(results.reasons.cells("invoice")[0]) == (shown.first() else "")
}

test "whatever comes before an id, it keeps that id out" (position: u8, junk: List<u8>) {
  other = one_soap("B", "116").bytes
  cut = other[..Int(position) % other.size]
  expect not imports_twin_of(concat([cut, junk, one_soap("1001", "116")]))
}

test "what only looks like an invoice's id keeps nothing out" {
  expect imports_twin_of(
    each(
      `{"customer":"\"id\":\"1001\"","id":"B"}`,
      `{"customer":"id","1001":0}`,
      `{"id":"10011"}`,
      `{"id":"1001`,
      `{"id":1001.5}`,
      `{"id":1001e1}`,
      `{"paid":"1001"}`,
    )
  )
}

test "ids that differ only by capitals, or by spaces at either end, are repeats" {
  ids = ["A-1", "A-1 ", "a-1", "A-01", "A 1"]
  input = ids.map(id => one_soap(id, "116")).join("")
    + `{"id":" c-3","date":"2026-11`
    + "\n"
    + one_soap("C-3", "116")
  results = run(input)
  expect results.imported.cells("invoice") == ["A-01", "A 1"]
  expect results.refusals() == [
    "1 | A-1 | {repeated}",
    "2 | A-1  | {repeated}",
    "3 | a-1 | {repeated}",
    "6 |  c-3 | {unreadable}",
    "7 | C-3 | {repeated}",
  ]
}

// Ids count as the same if they're of one `sale`. The others only look alike.
table Id         | written: Str | meant: Str   | sale: Int {
  plain          | "Añ z"       | "Añ z"       | 1
  escaped        | `\u0041ñ z`  | "Añ z"       | 1
  other_case     | "añ Z"       | "añ Z"       | 1
  space_after    | "Añ z "      | "Añ z "      | 1
  spaces_around  | "  añ z  "   | "  añ z  "   | 1
  capital_accent | "AÑ z"       | "AÑ z"       | 2
  space_inside   | "Añ  z"      | "Añ  z"      | 3
  tab_after      | `Añ z\t`     | "Añ z\t"     | 4
  no_break_space | "Añ z\u{a0}" | "Añ z\u{a0}" | 5
}

type Kind = matched | unmatched | negative | garbled | blank
data InputLine { id: Id, kind: Kind }
type InputLines = List<InputLine> where it.size <= 8

fn InputLine.text(self) -> Text {
  match @kind {
    :matched => one_soap(@id.written, "116")
    :unmatched => one_soap(@id.written, "99")
    :negative => one_soap(@id.written, "-1")
    :garbled => "oops\n"
    :blank => " \n"
  }
}

// The proofs stop at the rows, so this looks at the files themselves.
test "each line of the input ends up in the right file, once" (lines: InputLines) {
  var ids = List<Text>(), numbers = List<Text>(), originals = ""
  for at, line in lines {
    same_id = lines.count(
      other => other.id.sale == line.id.sale and other.kind is :matched | :unmatched | :negative
    )
    if line.kind is :matched and same_id == 1 {
      ids.push(line.id.meant)
    } else if line.kind is not :blank {
      numbers.push("{at + 1}")
      originals.add(line.text())
    }
  }

  results = run(lines.map(line => line.text()).join(""))
  expect results.imported.cells("invoice") == ids and results.account.cells("invoice") == ids
  expect results.reasons.cells("input_line") == numbers
  expect results.originals == originals
  expect (results.accepted, results.set_aside) == (ids.size, numbers.size)
}

test "two ids keep each other out just if they're the same, whether or not a line can be read" {
  first = InputLine { id: each(Id.all), kind: each(Kind.matched, :negative) }
  second = InputLine { id: each(Id.all), kind: :matched }
  results = run(first.text() + second.text())
  expect results.imported.cells("invoice").has(second.id.meant) == (first.id.sale != second.id.sale)
}

test "weighed and counted goods are imported together, and their quantities written plainly" {
  lines = [
    line_text("1.235", "QUESO", "189.90"),
    line_text("2.500", "CROQUETAS", "58.00"),
    line_text("2.0", "JABON", "116.00"),
  ]
  results = run(invoice_text("K-1", lines, "611.53"))
  expect results.imported.cells(sale) == [
    "K-1 | QUESO | 1.235 | 189.90 | 0.00",
    "K-1 | CROQUETAS | 2.5 | 50.00 | 0.00",
    "K-1 | JABON | 2 | 100.00 | 0.00",
  ]
  expect results.account.cells("quantity listed")
    == ["1.235 | 234.53", "2.5 | 145.00", "2 | 232.00"]
  expect results.account.cells("note")[1] == "new line 2 is 2.5 at 50.00"
}

test "the total goes by the printed amount, or else by rounding half up" {
  cheese = line_text("0.125", "QUESO", "189.96")
  input = invoice_text("K-2", [cheese], "23.75")
    + invoice_text("K-3", [line_text("0.125", "QUESO", "189.96", `,"amount":23.74`)], "23.74")
    + invoice_text("K-4", [line_text("0.125", "QUESO", "189.96", `,"amount":23.73`)], "23.73")
    + invoice_text("K-5", [cheese], "23.74")
  results = run(input)
  expect results.imported.cells(sale)
    == ["K-2 | QUESO | 0.125 | 189.96 | 0.00", "K-3 | QUESO | 0.125 | 189.95 | 0.00"]
  expect results.account.cells("quantity listed") == ["0.125 | 23.75", "0.125 | 23.74"]
  expect results.reasons.cells("invoice reason") == [
    "K-4 | the amount on line 1 is 23.73, but its quantity times its price is 23.74 or 23.75",
    "K-5 | its total is 23.74, but its lines less its discounts come to 23.75",
  ]
}

test "the reason for a quantity that isn't permitted says which line" {
  soap = line_text("1", "JABON", "116.00")
  input = invoice_text("K-6", [line_text("0.250", "DULCES", "108.00")], "27.00")
    + invoice_text("K-7", [soap, line_text("1.5", "JABON", "116.00")], "290.00")
    + invoice_text("K-8", [soap, line_text("0.125", "DULCES", "108.00")], "129.50")
    + invoice_text("K-9", [soap, line_text("0.5", "CANASTA", "236.00")], "234.00")
    + invoice_text("K-10", [soap, line_text("1.0005", "QUESO", "200.00")], "316.10")
    + invoice_text("K-11", [soap, line_text("0.000", "QUESO", "200.00")], "116.00")
  results = run(input)
  expect results.imported.cells(sale) == ["K-6 | DULCES | 0.25 | 100.00 | 0.00"]
  expect results.reasons.cells("invoice reason") == [
    "K-7 | the quantity on line 2 is 1.5, but JABON is only sold whole",
    "K-8 | the quantity on line 2 is 0.125, but DULCES may have at most 2 decimals",
    "K-9 | the quantity on line 2 is 0.5, but CANASTA is only sold whole",
    `K-10 | it can't be read: "lines[1].quantity": must have at most 3 digits after the point`,
    `K-11 | it can't be read: "lines[1].quantity": must be more than 0 and at most 1000000000000`,
  ]
}

test "weighed goods can be in a bundle, be discounted and be free" {
  lines = [
    line_text("3", "CANASTA", "212.40"),
    line_text("0.333", "QUESO", "189.90", `,"free":true`),
  ]
  discounts = `,"discounts":[{"name":"pronto pago","amount":63.72}]`
  expect run(invoice_text("K-12", lines, "573.48", discounts)).imported.cells(sale) == [
    "K-12 | QUESO | 1.5 | 162.00 | 24.30",
    "K-12 | DULCES | 0.75 | 100.00 | 7.50",
    "K-12 | JABON | 3 | 90.00 | 27.00",
    "K-12 | QUESO | 0.333 | 189.90 | 63.24",
  ]
}

test "a weighed line that needs a split is set aside if it's under 2" {
  input = invoice_text("K-13", [line_text("2.5", "CROQUETAS", "39.60")], "99.00")
    + invoice_text("K-14", [line_text("1.5", "CROQUETAS", "66.00")], "99.00")
  results = run(input)
  expect results.imported.cells(sale)
    == ["K-13 | CROQUETAS | 1.5 | 34.14 | 0.00", "K-13 | CROQUETAS | 1 | 34.14 | 0.00"]
  expect results.reasons.cells("invoice reason")
    == ["K-14 | no prices within the allowed adjustment were found that come to 99.00"]
}

test "an old amount is rounded half up, though the new system rounds down" {
  var rules = example_rules()
  rules.rounding.mode = :down
  rules.rounding.tax = :per_invoice
  input = invoice_text("K-15", [line_text("1.235", "QUESO", "189.90")], "234.53")
    + invoice_text("K-16", [line_text("0.125", "QUESO", "189.96")], "23.75")
    + invoice_text("K-17", [line_text("0.001", "QUESO", "4.00")], "0.00")
  results = run(input, rules)
  expect results.imported.cells(sale)
    == ["K-15 | QUESO | 1.235 | 189.91 | 0.00", "K-17 | QUESO | 0.001 | 4.00 | 0.00"]
  expect results.reasons.cells("invoice reason")
    == ["K-16 | no prices within the allowed adjustment were found that come to 23.75"]
}

test "a line of 0.00 that can't stay at nothing is set aside, unless it's marked free" {
  var rules = example_rules()
  rules.rounding.mode = :up
  input = invoice_text("J-7", [line_text("0.001", "QUESO", "4.00")], "0.00")
    + invoice_text("J-8", [line_text("0.001", "QUESO", "4.00", `,"free":true`)], "0.00")
  results = run(input, rules)
  expect results.imported.cells(sale) == ["J-8 | QUESO | 0.001 | 4.00 | 0.01"]
  expect results.reasons.cells("invoice reason") == [
    "J-7 | QUESO on line 1 is 0.00 and isn't marked free, but no allowed price leaves it at nothing",
  ]
}

test "a line of 0.00 is given a lower price, and no discount" {
  input = invoice_text("J-9", [line_text("0.001", "QUESO", "5.00", `,"amount":0.00`)], "0.00")
  expect run(input).imported.cells(sale) == ["J-9 | QUESO | 0.001 | 4.99 | 0.00"]
}

fn soap_rice_soap() -> Text {
  lines = [
    line_text("2", "JABON", "116.00"),
    line_text("1", "ARROZ", "30.00"),
    line_text("3", "JABON", "116.00"),
  ]
  invoice_text("J-1", lines, "610.00")
}

test "a joined row stands where the first stood, and the notes point to it" {
  results = run(soap_rice_soap(), join: true)
  expect results.imported.cells(sale)
    == ["J-1 | JABON | 5 | 100.00 | 0.00", "J-1 | ARROZ | 1 | 30.00 | 0.00"]
  expect results.imported.cells("line") == ["1", "2"]
  expect results.account.cells("note") == [
    "new line 1 is shared and includes 2 at 100.00",
    "new line 2 is 1 at 30.00",
    "new line 1 is shared and includes 3 at 100.00",
  ]
}

test "nothing is joined without the option" {
  results = run(soap_rice_soap())
  expect results.imported.cells(sale) == [
    "J-1 | JABON | 2 | 100.00 | 0.00",
    "J-1 | ARROZ | 1 | 30.00 | 0.00",
    "J-1 | JABON | 3 | 100.00 | 0.00",
  ]
  expect results.account.cells("note")[2] == "new line 3 is 3 at 100.00"
}

test "a product that's both loose and in a bundle is joined, with its discounts" {
  var rules = example_rules()
  rules.catalog["CANASTA"].retain(part => part.product.sku != "DULCES")
  lines = [
    line_text("2", "CANASTA", "206.00"),
    line_text("1.5", "QUESO", "180.00"),
    line_text("1", "JABON", "116.00"),
  ]
  discounts = `,"discounts":[{"name":"pronto pago","amount":79.80}]`
  results = run(invoice_text("J-2", lines, "718.20", discounts), rules, join: true)
  expect results.imported.cells(sale)
    == ["J-2 | QUESO | 2.5 | 180.00 | 45.00", "J-2 | JABON | 3 | 100.00 | 30.00"]
  expect results.account.cells("quantity listed")
    == ["1 | 180.00", "2 | 232.00", "1.5 | 270.00", "1 | 116.00"]
  expect results.account.cells("note")[3]
    == "11.60 of pronto pago, new line 2 is shared and includes 1 at 100.00 less 10.00"
}

test "rows of different invoices, products or prices aren't joined" {
  soap = line_text("1", "JABON", "116.00")
  lines = [soap, line_text("1", "VASOS", "116.00"), line_text("1", "JABON", "58.00")]
  input = invoice_text("J-3", lines, "290.00") + invoice_text("J-4", [soap], "116.00")
  expect run(input, join: true).imported.cells(sale) == [
    "J-3 | JABON | 1 | 100.00 | 0.00",
    "J-3 | VASOS | 1 | 100.00 | 0.00",
    "J-3 | JABON | 1 | 50.00 | 0.00",
    "J-4 | JABON | 1 | 100.00 | 0.00",
  ]
}

test "rows are joined when tax is rounded per invoice, and a wrong total is still set aside" {
  var rules = example_rules()
  rules.rounding.tax = :per_invoice
  soap = line_text("1", "JABON", "116.00")
  lines = [
    line_text("0.25", "QUESO", "180.00"),
    soap,
    line_text("0.45", "QUESO", "180.00"),
    line_text("2", "JABON", "116.00"),
    line_text("0.3", "QUESO", "180.00"),
  ]
  input = invoice_text("J-5", lines, "528.00") + invoice_text("J-6", [soap, soap], "116.00")
  results = run(input, rules, join: true)
  expect results.imported.cells(sale)
    == ["J-5 | QUESO | 1 | 180.00 | 0.00", "J-5 | JABON | 3 | 100.00 | 0.00"]
  expect results.reasons.cells("invoice reason")
    == ["J-6 | its total is 116.00, but its lines less its discounts come to 232.00"]
}

test "each part of a split line has its own row in the note" {
  lines = [line_text("30", "JABON", "10.00"), line_text("25", "JABON", "10.01")]
  var rules = example_rules()
  rules.allowed.line_total = 0
  results = run(invoice_text("A", lines, "550.25"), rules, join: true)
  expect results.imported.cells(sale)
    == ["A | JABON | 30 | 8.62 | 0.00", "A | JABON | 25 | 8.63 | 0.00"]
  expect results.account.cells("note") == [
    "new line 1 is shared and includes 28 at 8.62, new line 2 is shared and includes 2 at 8.63",
    "new line 1 is shared and includes 2 at 8.62, new line 2 is shared and includes 23 at 8.63",
  ]
}
