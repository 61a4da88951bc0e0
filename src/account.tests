import ./conversion
import ./old_system { Discount }
import ./rules { Rules }
import ./samples { example_rules, given, invoice_of, sold }

fn account_of(invoice: Invoice, limits: Rules) -> List<Row> {
  rows(invoice, conversion.convert(invoice, limits), limits.rounding)
}

test "a moved centavo shows on both lines" {
  account = account_of(invoice_of([sold(1, "JABON", 99), sold(1, "ARROZ", 30)]), example_rules())
  expect account.map(row => "{row.sku} {row.paid} {row.moved} {row.new_total}")
    == ["JABON 99.00 -0.01 98.99", "ARROZ 30.00 0.01 30.01"]
}

test "the notes name each discount and each new line" {
  lines = [sold(100, "JABON", 10), given(2, "ARROZ", 30)]
  discounts = [Discount { name: "volumen", amount: 100 }, Discount { name: "contado", amount: 16 }]
  account = account_of(invoice_of(lines, discounts), example_rules())
  expect account.map(row => "{row.listed} {row.free} {row.discount}")
    == ["1000.00 0.00 116.00", "60.00 60.00 0.00"]
  expect account[0].note
    == "100.00 of volumen, 16.00 of contado, new line 1 is 93 at 8.62 less 92.99, "
      + "new line 2 is 7 at 8.63 less 7.01"
  expect account[1].note == "new line 3 is 2 at 30.00 less 60.00"
}

test "rounding tax per invoice gets a row of its own" {
  var limits = example_rules()
  limits.rounding.tax = :per_invoice
  account = account_of(invoice_of(List.filled(3, sold(1, "JABON", 100))), limits)
  expect account.map(row => row.moved) == [-0.01, 0, 0, 0.01]
  expect account[3].iva == 0.01 and account[3].note == "from rounding tax per invoice"
}
