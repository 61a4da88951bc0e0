import ./conversion
import ./old_system { Discount }
import ./samples { describe, example_rules, invoice_of, sold }

fn soap_rice_soap() -> List<Piece> {
  lines = [sold(2, "JABON", 116), sold(1, "ARROZ", 30), sold(3, "JABON", 116)]
  invoice = invoice_of(lines, [Discount { name: "a", amount: 61 }])
  pieces_of(conversion.convert(invoice, example_rules()))
}

fn Layout.described(self) -> List<Text> { @rows.map(row => "{row.sku} {describe([row.line])}") }

test "apart, each new line is a row" {
  pieces = soap_rice_soap()
  expect Layout.of(pieces, apart(pieces)).described()
    == ["JABON 2 x 100 - 20.00", "ARROZ 1 x 30 - 3.00", "JABON 3 x 100 - 30.00"]
}

test "a shared row adds up its lines' quantities and discounts" {
  layout = Layout.of(soap_rice_soap(), [0, 1, 0])
  expect layout.described() == ["JABON 5 x 100 - 50.00", "ARROZ 1 x 30 - 3.00"]
  expect layout.rows.map(row => row.is_shared()) == [true, false]
}
