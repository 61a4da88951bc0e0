import ./conversion
import ./old_system { Discount }
import ./samples { describe, example_rules, given, invoice_of, sold }

fn soap_rice_soap() -> List<Piece> {
  lines = [sold(2, "JABON", 116), sold(1, "ARROZ", 30), sold(3, "JABON", 116)]
  invoice = invoice_of(lines, [Discount { name: "a", amount: 61 }])
  pieces_of(conversion.convert(invoice, example_rules()))
}

fn Layout.described(self) -> List<Text> { @rows.map(row => "{row.sku} {describe([row.line])}") }

test "apart, each new line is a row" {
  pieces = soap_rice_soap()
  expect Layout.of(pieces, apart(pieces)).described()
    == ["JABON 2 x 100 - 20.00", "ARROZ 1 x 30 - 3.00", "JABON 3 x 100 - 30.00"]
}

test "a shared row adds up its lines' quantities and discounts" {
  layout = Layout.of(soap_rice_soap(), [0, 1, 0])
  expect layout.described() == ["JABON 5 x 100 - 50.00", "ARROZ 1 x 30 - 3.00"]
  expect layout.rows.map(row => row.is_shared()) == [true, false]
}

// Whether the checks let these lines, which are of one product and price, share a row.
fn passes_as_one_row(lines: [old_system.Line], at_bottom: [Discount] = []) -> Bool {
  rules = example_rules()
  invoice = invoice_of(lines, at_bottom)
  pieces = pieces_of(conversion.convert(invoice, rules))
  Layout.of(pieces, pieces.map(_ => Size(0))).rows[0].is_faithful(invoice, rules.rounding)
}

test "a row whose tax or amount rounds another way is caught" {
  expect passes_as_one_row([sold(1, "JABON", 116), sold(2, "JABON", 116)])
  expect not passes_as_one_row(
    List.filled(2, each(sold(1, "JABON", 98.99), sold(0.125, "QUESO", 189.96)))
  )
}

test "a free case on a row with anything else is caught" {
  expect passes_as_one_row([given(1, "QUESO", 4), given(2, "QUESO", 4)])
  expect not passes_as_one_row([given(1, "QUESO", 4), sold(each(1, 0.001), "QUESO", 4)])
}

test "a discount on a row with a line of 0.00 is caught" {
  lines = [sold(1, "QUESO", 4), sold(0.001, "QUESO", 4)]
  expect passes_as_one_row(lines)
  expect not passes_as_one_row(lines, [Discount { name: "a", amount: 1 }])
}

test "a discount on a row with goods that didn't qualify is caught" {
  lines = [sold(1, "JABON", 116), sold(1, "CANASTA", 236)]
  only: List<Text> = each(["JABON"], ["CANASTA"], ["JABON", "CANASTA"])
  invoice = invoice_of(lines, [Discount { name: "a", amount: 11.60, only }])
  soap = pieces_of(conversion.convert(invoice, example_rules()))
    .filter(piece => piece.item.product.sku == "JABON")
  expect Layout.of(soap, [0, 0]).rows[0].keeps_discounts(invoice, :half_up) == (only.size == 2)
}
