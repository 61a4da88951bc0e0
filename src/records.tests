// How the input is divided into lines, and which ids count as repeats.
import ./runs { Id, one_soap, repeated, run, unreadable }

test "blank lines, CR LF and a byte-order mark are allowed" {
  input = "\u{feff}{one_soap("A", "116")}\n{one_soap("B", "99")}".replace("\n", "\r\n")
  results = run(input)
  expect (results.accepted, results.set_aside) == (1, 1)
  expect results.reasons.cells("input_line invoice") == ["3 | B"]
}

test "the reason for an unknown field names it, and no other line of the file" {
  free_case = `,{"sku":"JABON","quantity":1,"price":116,"gratis":true}]`
  input = one_soap("M-7", "116")
    + one_soap("M-8", "116").replace(`"lines"`, `"folio":"77","lines"`)
    + one_soap("M-9", "116").replace("]", free_case)
    + one_soap("M-10", "116").replace(`"lines"`, `"discount":[],"lines"`)
  results = run(input)
  expect results.accepted == 1
  expect results.reasons.cells("input_line invoice reason") == [
    `2 | M-8 | it can't be read: "folio": isn't a known field`,
    `3 | M-9 | it can't be read: "lines[1].gratis": isn't a known field`,
    `4 | M-10 | it can't be read: "discount": isn't a known field. Did you mean discounts?`,
  ]
}

test "invoices with the same id are all set aside, even if one can't be read" {
  input = one_soap("A", "116") + one_soap("A", each("116", "232", "-1", `116,"total":116`))
  results = run(input)
  expect results.imported.rows.is_empty() and results.set_aside == 2
  expect results.refusals()[0] == "1 | A | {repeated}"
}

test "ids that differ only by capitals, or by spaces at either end, are repeats" {
  ids = ["A-1", "A-1 ", "a-1", "A-01", "A 1"]
  input = ids.map(id => one_soap(id, "116")).join("")
    + `{"id":" c-3","date":"2026-11`
    + "\n"
    + one_soap("C-3", "116")
  results = run(input)
  expect results.imported.cells("invoice") == ["A-01", "A 1"]
  expect results.refusals() == [
    "1 | A-1 | {repeated}",
    "2 | A-1  | {repeated}",
    "3 | a-1 | {repeated}",
    "6 |  c-3 | {unreadable}",
    "7 | C-3 | {repeated}",
  ]
}

test "two ids keep each other out just if they're the same, whether or not a line can be read" {
  first = each(Id.all)
  second = each(Id.all)
  results = run(one_soap(first.written, each("116", "-1")) + one_soap(second.written, "116"))
  expect results.imported.cells("invoice").has(second.meant) == (first.sale != second.sale)
}
