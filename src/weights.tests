// Goods that are sold by weight, from the input to the files. No one module has their rules.
import ./runs { goods, invoice_text, line_text, run }
import ./samples { example_rules }

test "weighed and counted goods are imported together, and their quantities written plainly" {
  lines = [
    line_text("1.235", "QUESO", "189.90"),
    line_text("2.500", "CROQUETAS", "58.00"),
    line_text("2.0", "JABON", "116.00"),
  ]
  results = run(invoice_text("K-1", lines, "611.53"))
  expect results.imported.cells(goods) == [
    "K-1 | QUESO | 1.235 | 189.90 | 0.00",
    "K-1 | CROQUETAS | 2.5 | 50.00 | 0.00",
    "K-1 | JABON | 2 | 100.00 | 0.00",
  ]
  expect results.account.cells("quantity listed")
    == ["1.235 | 234.53", "2.5 | 145.00", "2 | 232.00"]
  expect results.account.cells("note")[1] == "new line 2 is 2.5 at 50.00"
}

test "the total goes by the printed amount, or else by rounding half up" {
  cheese = line_text("0.125", "QUESO", "189.96")
  input = invoice_text("K-2", [cheese], "23.75")
    + invoice_text("K-3", [line_text("0.125", "QUESO", "189.96", `,"amount":23.74`)], "23.74")
    + invoice_text("K-4", [line_text("0.125", "QUESO", "189.96", `,"amount":23.73`)], "23.73")
    + invoice_text("K-5", [cheese], "23.74")
  results = run(input)
  expect results.imported.cells(goods)
    == ["K-2 | QUESO | 0.125 | 189.96 | 0.00", "K-3 | QUESO | 0.125 | 189.95 | 0.00"]
  expect results.account.cells("quantity listed") == ["0.125 | 23.75", "0.125 | 23.74"]
  expect results.reasons.cells("invoice reason") == [
    "K-4 | the amount on line 1 is 23.73, but its quantity times its price is 23.74 or 23.75",
    "K-5 | its total is 23.74, but its lines less its discounts come to 23.75",
  ]
}

test "the reason for a quantity that isn't permitted says which line" {
  soap = line_text("1", "JABON", "116.00")
  input = invoice_text("K-6", [line_text("0.250", "DULCES", "108.00")], "27.00")
    + invoice_text("K-7", [soap, line_text("1.5", "JABON", "116.00")], "290.00")
    + invoice_text("K-8", [soap, line_text("0.125", "DULCES", "108.00")], "129.50")
    + invoice_text("K-9", [soap, line_text("0.5", "CANASTA", "236.00")], "234.00")
    + invoice_text("K-10", [soap, line_text("1.0005", "QUESO", "200.00")], "316.10")
    + invoice_text("K-11", [soap, line_text("0.000", "QUESO", "200.00")], "116.00")
  results = run(input)
  expect results.imported.cells(goods) == ["K-6 | DULCES | 0.25 | 100.00 | 0.00"]
  expect results.reasons.cells("invoice reason") == [
    "K-7 | the quantity on line 2 is 1.5, but JABON is only sold whole",
    "K-8 | the quantity on line 2 is 0.125, but DULCES may have at most 2 decimals",
    "K-9 | the quantity on line 2 is 0.5, but CANASTA is only sold whole",
    `K-10 | it can't be read: "lines[1].quantity": must have at most 3 digits after the point`,
    `K-11 | it can't be read: "lines[1].quantity": must be more than 0 and at most 1000000000000`,
  ]
}

test "weighed goods can be in a bundle, be discounted and be free" {
  lines = [
    line_text("3", "CANASTA", "212.40"),
    line_text("0.333", "QUESO", "189.90", `,"free":true`),
  ]
  discounts = `,"discounts":[{"name":"pronto pago","amount":63.72}]`
  expect run(invoice_text("K-12", lines, "573.48", discounts)).imported.cells(goods) == [
    "K-12 | QUESO | 1.5 | 162.00 | 24.30",
    "K-12 | DULCES | 0.75 | 100.00 | 7.50",
    "K-12 | JABON | 3 | 90.00 | 27.00",
    "K-12 | QUESO | 0.333 | 189.90 | 63.24",
  ]
}

test "a weighed line that needs a split is set aside if it's under 2" {
  input = invoice_text("K-13", [line_text("2.5", "CROQUETAS", "39.60")], "99.00")
    + invoice_text("K-14", [line_text("1.5", "CROQUETAS", "66.00")], "99.00")
  results = run(input)
  expect results.imported.cells(goods)
    == ["K-13 | CROQUETAS | 1.5 | 34.14 | 0.00", "K-13 | CROQUETAS | 1 | 34.14 | 0.00"]
  expect results.reasons.cells("invoice reason")
    == ["K-14 | no prices within the allowed adjustment were found that come to 99.00"]
}

test "an old amount is rounded half up, though the new system rounds down" {
  var rules = example_rules()
  rules.rounding.mode = :down
  rules.rounding.tax = :per_invoice
  input = invoice_text("K-15", [line_text("1.235", "QUESO", "189.90")], "234.53")
    + invoice_text("K-16", [line_text("0.125", "QUESO", "189.96")], "23.75")
    + invoice_text("K-17", [line_text("0.001", "QUESO", "4.00")], "0.00")
  results = run(input, rules)
  expect results.imported.cells(goods)
    == ["K-15 | QUESO | 1.235 | 189.91 | 0.00", "K-17 | QUESO | 0.001 | 4.00 | 0.00"]
  expect results.reasons.cells("invoice reason")
    == ["K-16 | no prices within the allowed adjustment were found that come to 23.75"]
}
