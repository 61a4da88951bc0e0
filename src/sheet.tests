// Which cells of the clerks' files get a ' in front.
import json
import ./account
import ./runs { CsvFile, one_soap, run }
import ./samples { example_rules }

test "a spreadsheet can't run an id as a formula" {
  results = run(one_soap("=A", "116") + one_soap("=B", "99"))
  expect results.account.cells("invoice") == ["'=A"]
  expect results.reasons.cells("invoice") == ["'=B"]
}

test "an id that looks like a number has no mark in the clerks' files" {
  input = ["E1234", "00123", "=1+1"].map(id => one_soap(id, "116")).join("")
    + one_soap("E-12", "116").replace(`"total":116`, `"total":117`)
  results = run(input)
  expect results.imported.cells("invoice") == ["E1234", "00123", "=1+1"]
  expect results.account.cells("invoice") == ["E1234", "00123", "'=1+1"]
  expect results.reasons.cells("invoice reason")
    == ["E-12 | its total is 117.00, but its lines less its discounts come to 116.00"]
}

table IdPart     | text: Str {
  letter         | "E"
  zero           | "0"
  digits         | "1234567"
  dash           | "1-"
  plus           | "E+"
  point          | "."
  slash          | "/"
  space          | " "
  apostrophe     | "'"
  truth          | "TRUE"
  separator_hint | "sep="
}

// Returns how an id reads in import.csv, account.csv and set-aside.csv.
fn readings_of(id: Str) -> List<Text> {
  escaped = json.quote(id)
  written = escaped[1..escaped.size - 1]
  accepted = run(one_soap(written, "116"))
  [
    accepted.imported.cells("invoice")[0],
    accepted.account.cells("invoice")[0],
    run(one_soap(written, "99")).reasons.cells("invoice")[0],
  ]
}

test "an id reads the same in all three files, unless it's a formula" (parts: List<IdPart>) {
  id = parts.map(part => part.text).join("") + "7"
  expect readings_of(id) == [id, id, id]
  for sign in ["=", "+", "-", "@"] {
    formula = "{sign}A{id}"
    expect readings_of(formula) == [formula, "'{formula}", "'{formula}"]
  }
}

test "a signed number has no mark, and a formula after a separator has its own" {
  (id, shown) = each(("-12", "-12"), ("A;=1", "A;'=1"), ("'=1", "'=1"), ("'1,\"\n", "'1,\"\n"))
  expect readings_of(id) == [id, shown, shown]
}

test "an id gets a mark before sep= only where a new cell might start inside it" {
  (id, shown) = each(("T;sep=12", "T;'sep=12"), ("T,SEP=1", "T,'SEP=1"), ("sep=12", "sep=12"))
  expect readings_of(id) == [id, shown, shown]
}

test "an id that starts with ' or sep= gets a mark in front only if it has one inside" {
  (id, shown) = each(
    ("'T-10", "'T-10"),
    ("T;=11", "T;'=11"),
    ("'T;=11", "''T;'=11"),
    ("sep=1;=2", "'sep=1;'=2"),
  )
  expect readings_of(id) == [id, shown, shown]
}

test "the other columns keep their marks" {
  var rules = example_rules()
  rules.catalog["007"] = rules.catalog["JABON"]
  input = one_soap("A\\n", "116") + one_soap("'007", "116").replace("JABON", "007")
  expect run(input, rules).account.cells("invoice old_line old_sku")[1] == "'007 | 1 | '007"
}

// The formats go by heading, so a field that's renamed would otherwise lose its marks unseen.
test "a spreadsheet is kept from changing codes and notes, but not ids or quantities" {
  var account_sheet = for_clerks<account.Row>()
  account_sheet.add([
    account.Row {
      invoice: "007",
      old_sku: "007",
      sku: "007",
      quantity: "2.5",
      note: "007",
      moved: -0.01,
      new_total: 0,
      net: 0,
      ieps: 0,
      iva: 0,
    },
  ])
  file = CsvFile.of(account_sheet.into_bytes().utf8_lossy())
  expect file.cells("old_sku sku note") == ["'007 | '007 | '007"]
  expect file.cells("invoice quantity moved") == ["007 | 2.5 | -0.01"]
}
