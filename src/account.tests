import ./accepted
import ./money { Amount }
import ./old_system { Discount }
import ./rules { Rules }
import ./samples { example_rules, given, invoice_of, sold }

fn account_of(invoice: Invoice, rules: Rules) -> List<Row> { accepted.rows(invoice, rules).account }

test "a moved centavo shows on both lines" {
  account = account_of(invoice_of([sold(1, "JABON", 99), sold(1, "ARROZ", 30)]), example_rules())
  expect account.map(row => "{row.sku} {row.paid} {row.moved} {row.new_total}")
    == ["JABON 99.00 -0.01 98.99", "ARROZ 30.00 0.01 30.01"]
}

test "the notes name each discount and each new line" {
  lines = [sold(100, "JABON", 10), given(2, "ARROZ", 30)]
  discounts = [Discount { name: "volumen", amount: 100 }, Discount { name: "contado", amount: 16 }]
  account = account_of(invoice_of(lines, discounts), example_rules())
  expect account.map(row => "{row.listed} {row.free} {row.discount}")
    == ["1000.00 0.00 116.00", "60.00 60.00 0.00"]
  expect account[0].note
    == "100.00 of volumen, 16.00 of contado, new line 1 is 93 at 8.62 less 92.99, "
      + "new line 2 is 7 at 8.63 less 7.01"
  expect account[1].note == "new line 3 is 2 at 30.00 less 60.00"
}

// Returns each row's product, what was paid for it, and the shares that its note names.
fn shares_shown(lines: [old_system.Line], discounts: [Discount]) -> List<Text> {
  account = account_of(invoice_of(lines, discounts), example_rules())
  account.map(row => "{row.sku} {row.paid}: {row.note.cut_text("new line").0.trim_suffix(", ")}")
}

fn general(amount: Amount) -> Discount { Discount { name: "pronto pago", amount } }

fn promo(amount: Amount, sku: Str) -> Discount { Discount { name: "promo", amount, only: [sku] } }

test "discounts that don't fit as listed are spread narrowest first" {
  lines = [sold(1, "JABON", 116), sold(1, "ARROZ", 116)]
  expect shares_shown(lines, [general(10), promo(116, "JABON")])
    == ["JABON 0.00: 116.00 of promo", "ARROZ 106.00: 10.00 of pronto pago"]
}

test "the note names the shares in the order that they were spread" {
  lines = [sold(1, "JABON", 116), sold(1, "VASOS", 232), sold(1, "ARROZ", 100)]
  cleaning = Discount { name: "limpieza", amount: 116, only: ["JABON", "VASOS"] }
  expect shares_shown(lines, [general(21.60), cleaning, promo(116, "JABON")]) == [
    "JABON 0.00: 116.00 of promo",
    "VASOS 104.40: 116.00 of limpieza, 11.60 of pronto pago",
    "ARROZ 90.00: 10.00 of pronto pago",
  ]
}

test "if the order listed fits, it stands" {
  lines = [sold(1, "JABON", 116), sold(1, "ARROZ", 116)]
  expect shares_shown(lines, [general(23.20), promo(58, "JABON")])
    == ["JABON 46.40: 11.60 of pronto pago, 58.00 of promo", "ARROZ 104.40: 11.60 of pronto pago"]
}

test "if neither order fits, the reason has the figures from the second" {
  lines = [sold(1, "JABON", 116), sold(1, "ARROZ", 116)]
  expect shares_shown(lines, [general(10), promo(116.01, "JABON")]) fails :discount_too_large(
    "promo",
    116.01,
    116,
  )
}

test "free cases and undiscountable products don't make a discount wider" {
  lines = [sold(1, "FIESTA", 400), sold(1, "ARROZ", 100), given(1, "ARROZ", 100)]
  expect shares_shown(lines, [general(26), promo(160, "FIESTA")]) == [
    "CERVEZA 240.00: ",
    "PAPAS 0.00: 120.00 of promo",
    "VASOS 0.00: 40.00 of promo",
    "ARROZ 74.00: 26.00 of pronto pago",
    "ARROZ 0.00: ",
  ]
  expect shares_shown(lines, [general(26), promo(160.01, "FIESTA")]) fails :discount_too_large(
    "promo",
    160.01,
    160,
  )
}

test "rounding tax per invoice gets a row of its own" {
  var rules = example_rules()
  rules.rounding.tax = :per_invoice
  account = account_of(invoice_of(List.filled(3, sold(1, "JABON", 100))), rules)
  expect account.map(row => row.moved) == [-0.01, 0, 0, 0.01]
  expect account[3].iva == 0.01 and account[3].note == "from rounding tax per invoice"
}
