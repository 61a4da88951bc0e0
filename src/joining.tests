import random
import ./conversion
import ./layout { Layout }
import ./money { Measure, Money }
import ./old_system { Discount }
import ./rules { Rules }
import ./runs { goods, invoice_text, line_text, run }
import ./samples { describe, example_rules, given, invoice_of, sold }

fn joined_layout(invoice: Invoice, rules: Rules) -> Layout {
  pieces = layout.pieces_of(conversion.convert(invoice, rules))
  Layout.of(pieces, places(pieces, invoice, rules.rounding))
}

fn rows_for(
  lines: [old_system.Line],
  discounts: [Discount] = [],
  rules: Rules = example_rules(),
) -> List<Text> {
  joined_layout(invoice_of(lines, discounts), rules).rows
    .map(row => "{row.sku} {describe([row.line])}")
}

test "rows stay apart if their tax would round another way, unless it's rounded per invoice" {
  // Each soap has 13.6544 of IVA.
  lines = [sold(1, "JABON", 98.99), sold(1, "JABON", 98.99), sold(1, "VASOS", 99.01)]
  expect rows_for(lines) == ["JABON 1 x 85.34", "JABON 1 x 85.34", "VASOS 1 x 85.35"]

  var rules = example_rules()
  rules.rounding.tax = :per_invoice
  expect rows_for(lines, rules: rules) == ["JABON 2 x 85.34", "VASOS 1 x 85.35"]
}

test "weights stay apart if their amount would round another way" {
  var rules = example_rules()
  rules.rounding.tax = each(:per_line, :per_invoice)
  expect rows_for(List.filled(2, sold(0.125, "QUESO", 189.96)), rules: rules)
    == ["QUESO 0.125 x 189.96", "QUESO 0.125 x 189.96"]
}

test "lines with one old price stay apart if they get different new ones" {
  expect rows_for(List.filled(2, sold(1, "JABON", 99))) == ["JABON 1 x 85.34", "JABON 1 x 85.35"]
}

test "a line that was split at one price isn't put back together" {
  expect rows_for([sold(2, "JABON", 49.50)]) == ["JABON 1 x 42.67", "JABON 1 x 42.67"]
}

test "a row that can't be joined doesn't hold up the others, and may be joined later" {
  // These come to 0.004, 0.004 and 0.007.
  tiny = sold(0.004, "QUESO", 1)
  expect rows_for([tiny, tiny, sold(1, "QUESO", 1)]) == ["QUESO 0.004 x 1", "QUESO 1.004 x 1"]
  expect rows_for([tiny, tiny, sold(0.006, "QUESO", 1)]) == ["QUESO 0.014 x 1"]
}

test "three rows become one, though no two of them could" {
  var rules = example_rules()
  rules.rounding.price_decimals = 4
  lines = [sold(5, "CERVEZA", 28.53), sold(6, "CERVEZA", 28.53), sold(20, "CERVEZA", 28.53)]
  expect rows_for(lines, rules: rules) == ["CERVEZA 31 x 19.4426"]
  expect rows_for(each(lines[..2], lines[1..], [lines[0], lines[2]]), rules: rules).size == 2
}

test "free cases are joined to each other, and not to what was paid for" {
  sku = each("ARROZ", "QUESO")
  lines = [given(1, sku, 30), sold(10, sku, 30), given(2, sku, 30), sold(5, sku, 30)]
  expect rows_for(lines) == ["{sku} 3 x 30 - 90.00", "{sku} 15 x 30"]
  expect rows_for([given(1, sku, 0), sold(2, sku, 0)]) == ["{sku} 3 x 0"]
}

test "a line that discounts used up is joined to a free case" {
  lines = [sold(1, "ARROZ", 30), given(2, "ARROZ", 30)]
  expect rows_for(lines, [Discount { name: "a", amount: 30 }]) == ["ARROZ 3 x 30 - 90.00"]
}

test "a discount isn't joined to goods that didn't qualify for it" {
  lines = [sold(1, "JABON", 116), sold(1, "CANASTA", 236), sold(1, "JABON", 116)]
  expect rows_for(lines, [Discount { name: "a", amount: 23.20, only: ["JABON"] }])
    == ["JABON 2 x 100 - 20.00", "QUESO 0.5 x 180", "DULCES 0.25 x 111.11", "JABON 1 x 100"]
}

test "a discount that fell on neither row doesn't keep them apart" {
  lines = [sold(1, "ARROZ", 1000), sold(1, "JABON", 116), sold(1, "CANASTA", 236)]
  discount = Discount { name: "a", amount: each(0, 0.01), only: ["ARROZ", "JABON"] }
  expect rows_for(lines, [discount])[1] == "JABON 2 x 100"
}

test "a line that qualified is joined, though its share came to nothing" {
  expect rows_for(List.filled(2, sold(1, "ARROZ", 30)), [Discount { name: "a", amount: 0.01 }])
    == ["ARROZ 2 x 30 - 0.01"]
}

test "a line of 0.00 is joined only to a row with no discount" {
  lines = [sold(0.001, "QUESO", 4), sold(1, "QUESO", 4)]
  expect rows_for(lines) == ["QUESO 1.001 x 4"]
  expect rows_for(lines, [Discount { name: "a", amount: 1 }])
    == ["QUESO 0.001 x 4", "QUESO 1 x 4 - 1.00"]
  expect rows_for([lines[0], given(1, "QUESO", 4)]) == ["QUESO 0.001 x 4", "QUESO 1 x 4 - 4.00"]
}

test "a row holds at most a trillion units" {
  half = sold(500_000_000_000, "ARROZ", 0)
  expect rows_for(List.filled(20_000, half)) == List.filled(10_000, Text("ARROZ 1000000000000 x 0"))
}

// Draws from a few products at one price, so that most lines repeat another.
fn draw_invoice(edit rng: random.Rng) -> Invoice {
  price = Money.units(rng.below([3, 500, 50_000][rng.below(3)]))
  lines = List.filled_by(2 + rng.below(8), _ => {
    sku = ["JABON", "CERVEZA", "CROQUETAS", "QUESO", "CANASTA"][rng.below(5)]
    is_weighed = sku == "CROQUETAS" or sku == "QUESO"
    old_system.Line {
      sku,
      quantity: if is_weighed {
        Measure.units(1 + rng.below([3, 3000][rng.below(2)]))
      } else {
        Measure(1 + rng.below(12))
      },
      price: if sku == "CANASTA" { 236 } else if sku == "JABON" { 116 } else { price },
      free: rng.below(6) == 0,
    }
  })

  discounts = List.filled_by(rng.below(3), _ => Discount {
    name: "a",
    amount: Money.units(rng.below([3, 1000][rng.below(2)])),
    only: if rng.below(2) == 0 { none } else { [["JABON", "QUESO", "CANASTA"][rng.below(3)]] },
  })

  // The rice keeps the total from falling below nothing.
  invoice_of(lines + [sold(1, "ARROZ", 20)], discounts)
}

test "every row passes the checks, and no two that are left would as one" (
  seed: u32,
  rounding: Rounding,
) {
  set_time_limit(120s)
  var rng = random.new(seed)
  rules = Rules { ..example_rules(), rounding }
  invoice = draw_invoice(edit rng)
  if not (conversion.convert(invoice, rules) succeeds) { return }

  rows = joined_layout(invoice, rules).rows
  for at, row in rows {
    expect row.is_faithful(invoice, rounding)
    for other in rows[..at] {
      if other.sku != row.sku or other.line.unit_price != row.line.unit_price { continue }
      pieces = other.pieces + row.pieces
      both = Layout.of(pieces, pieces.map(_ => Size(0))).rows[0]
      expect not both.is_faithful(invoice, rounding)
    }
  }
}

// The rest of these tests look at the files, where joined rows are numbered and named in notes.

fn soap_rice_soap() -> Text {
  lines = [
    line_text("2", "JABON", "116.00"),
    line_text("1", "ARROZ", "30.00"),
    line_text("3", "JABON", "116.00"),
  ]
  invoice_text("J-1", lines, "610.00")
}

test "a joined row stands where the first stood, and the notes point to it" {
  results = run(soap_rice_soap(), join: true)
  expect results.imported.cells(goods)
    == ["J-1 | JABON | 5 | 100.00 | 0.00", "J-1 | ARROZ | 1 | 30.00 | 0.00"]
  expect results.imported.cells("line") == ["1", "2"]
  expect results.account.cells("note") == [
    "new line 1 is shared and includes 2 at 100.00",
    "new line 2 is 1 at 30.00",
    "new line 1 is shared and includes 3 at 100.00",
  ]
}

test "nothing is joined without the option" {
  results = run(soap_rice_soap())
  expect results.imported.cells(goods) == [
    "J-1 | JABON | 2 | 100.00 | 0.00",
    "J-1 | ARROZ | 1 | 30.00 | 0.00",
    "J-1 | JABON | 3 | 100.00 | 0.00",
  ]
  expect results.account.cells("note")[2] == "new line 3 is 3 at 100.00"
}

test "a product that's both loose and in a bundle is joined, with its discounts" {
  var rules = example_rules()
  rules.catalog["CANASTA"].retain(part => part.product.sku != "DULCES")
  lines = [
    line_text("2", "CANASTA", "206.00"),
    line_text("1.5", "QUESO", "180.00"),
    line_text("1", "JABON", "116.00"),
  ]
  discounts = `,"discounts":[{"name":"pronto pago","amount":79.80}]`
  results = run(invoice_text("J-2", lines, "718.20", discounts), rules, join: true)
  expect results.imported.cells(goods)
    == ["J-2 | QUESO | 2.5 | 180.00 | 45.00", "J-2 | JABON | 3 | 100.00 | 30.00"]
  expect results.account.cells("quantity listed")
    == ["1 | 180.00", "2 | 232.00", "1.5 | 270.00", "1 | 116.00"]
  expect results.account.cells("note")[3]
    == "11.60 of pronto pago, new line 2 is shared and includes 1 at 100.00 less 10.00"
}

test "rows of different invoices, products or prices aren't joined" {
  soap = line_text("1", "JABON", "116.00")
  lines = [soap, line_text("1", "VASOS", "116.00"), line_text("1", "JABON", "58.00")]
  input = invoice_text("J-3", lines, "290.00") + invoice_text("J-4", [soap], "116.00")
  expect run(input, join: true).imported.cells(goods) == [
    "J-3 | JABON | 1 | 100.00 | 0.00",
    "J-3 | VASOS | 1 | 100.00 | 0.00",
    "J-3 | JABON | 1 | 50.00 | 0.00",
    "J-4 | JABON | 1 | 100.00 | 0.00",
  ]
}

test "rows are joined when tax is rounded per invoice, and a wrong total is still set aside" {
  var rules = example_rules()
  rules.rounding.tax = :per_invoice
  soap = line_text("1", "JABON", "116.00")
  lines = [
    line_text("0.25", "QUESO", "180.00"),
    soap,
    line_text("0.45", "QUESO", "180.00"),
    line_text("2", "JABON", "116.00"),
    line_text("0.3", "QUESO", "180.00"),
  ]
  input = invoice_text("J-5", lines, "528.00") + invoice_text("J-6", [soap, soap], "116.00")
  results = run(input, rules, join: true)
  expect results.imported.cells(goods)
    == ["J-5 | QUESO | 1 | 180.00 | 0.00", "J-5 | JABON | 3 | 100.00 | 0.00"]
  expect results.reasons.cells("invoice reason")
    == ["J-6 | its total is 116.00, but its lines less its discounts come to 232.00"]
}

test "each part of a split line has its own row in the note" {
  lines = [line_text("30", "JABON", "10.00"), line_text("25", "JABON", "10.01")]
  var rules = example_rules()
  rules.allowed.line_total = 0
  results = run(invoice_text("A", lines, "550.25"), rules, join: true)
  expect results.imported.cells(goods)
    == ["A | JABON | 30 | 8.62 | 0.00", "A | JABON | 25 | 8.63 | 0.00"]
  expect results.account.cells("note") == [
    "new line 1 is shared and includes 28 at 8.62, new line 2 is shared and includes 2 at 8.63",
    "new line 1 is shared and includes 2 at 8.62, new line 2 is shared and includes 23 at 8.63",
  ]
}

test "free cases get a row of their own, and so does a line of 0.00 beside a discount" {
  rice = [
    line_text("10", "ARROZ", "30.00"),
    line_text("1", "ARROZ", "30.00", `,"free":true`),
    line_text("5", "ARROZ", "30.00"),
    line_text("2", "ARROZ", "30.00", `,"free":true`),
  ]
  cheese = [line_text("0.001", "QUESO", "4.00"), line_text("1", "QUESO", "4.00")]
  input = invoice_text("T-5", rice[..] + cheese, "454.00")
    + invoice_text("T-6", cheese, "3.00", `,"discounts":[{"name":"pronto pago","amount":1.00}]`)
  expect run(input, join: true).imported.cells(goods) == [
    "T-5 | ARROZ | 15 | 30.00 | 0.00",
    "T-5 | ARROZ | 3 | 30.00 | 90.00",
    "T-5 | QUESO | 1.001 | 4.00 | 0.00",
    "T-6 | QUESO | 0.001 | 4.00 | 0.00",
    "T-6 | QUESO | 1 | 4.00 | 1.00",
  ]
}
