import decimal
import ./money { Measure, Money }
import ./new_system { Rates, Rounding }
import ./old_system { Discount }
import ./rules { Allowed, Part, Product }
import ./runs { goods, invoice_text, line_text, run }
import ./samples { expected_amount, describe, example_rules, given, invoice_of, sold }

fn converted(invoice: Invoice, rules: Rules) -> List<Text> {
  convert(invoice, rules).map(entry => "{entry.item.product.sku} {describe(entry.lines)}")
}

test "prices that divide evenly aren't adjusted" {
  lines = [sold(10, "JABON", 11.60), given(1, "JABON", 11.60), sold(1, "CERVEZA", 146.74)]
  expect converted(invoice_of(lines, [Discount { name: "a", amount: 5.80 }]), example_rules())
    == ["JABON 10 x 10 - 5.00", "JABON 1 x 10 - 10.00", "CERVEZA 1 x 100"]
}

test "a centavo that one line can't reach is moved to another" {
  invoice = invoice_of([sold(1, "JABON", 99), sold(1, "ARROZ", 30)])
  var rules = example_rules()
  expect converted(invoice, rules) == ["JABON 1 x 85.34", "ARROZ 1 x 30.01"]

  rules.allowed.line_total = 0
  expect converted(invoice, rules) fails :no_price(0, "JABON", 99, 0)
}

test "a free case can't take up a centavo" {
  invoice = invoice_of([sold(1, "JABON", 99), given(1, "ARROZ", 30)])
  expect converted(invoice, example_rules()) fails :no_match(99)
}

test "a line that's allowed to move further than the search goes is told how far it went" {
  // At 8.62 the line comes to 9999.20, which these limits allow.
  rules = Rules { ..example_rules(), allowed: Allowed { unit_price: 0, line_total: 1 } }
  expect reason_for(sold(1000, "JABON", 10), rules)
    == "no allowed price was found that brings JABON on line 1 within 0.50 of 10000.00"
}

test "the nearest price never disproves the reason" (dozens: u8, centavos: u16, leeway: u8) {
  line = sold(Measure(12 * (Int(dozens) + 1)), "JABON", Money.units(Int(centavos) + 100))
  allowed = Allowed { unit_price: 0, line_total: Money.units(10 * Int(leeway)) }
  rules = Rules { ..example_rules(), allowed }
  reason = reason_for(line, rules) else return

  // Unless it names a distance, a clerk will take it to mean the one in the rules.
  named = reason.cut_text(" within ").1.map(rest => rest.cut(' ').0)
  ruled_out = decimal.read(named else "", 2) else allowed.line_total.units
  rates = Rates { iva: 0.16 }
  paid = expected_amount(line)
  unit_price = rates.pretax_price(paid, line.quantity, rules.rounding)
  nearest = new_system.Line { quantity: line.quantity, unit_price, rates }
  expect (new_system.recalculate([nearest], rules.rounding).gross() - paid).abs().units > ruled_out
}

// Returns what a clerk is told, if no price is found for the line.
fn reason_for(line: old_system.Line, rules: Rules) -> Text? {
  _ = convert(invoice_of([line]), rules) catch refusal {
    if refusal is :no_price(..) { return refusal.explanation() }
  }

  none
}

test "discounts that fit as listed aren't reordered to find prices" {
  // As listed, 99.00 is left on the soap, which no price comes to.
  lines = [sold(1, "JABON", 220), sold(1, "ARROZ", 220)]
  general = Discount { name: "a", amount: 22 }
  soap_only = Discount { name: "b", amount: 110, only: ["JABON"] }
  var rules = example_rules()
  rules.allowed.line_total = 0
  expect converted(invoice_of(lines, [general, soap_only]), rules) fails :no_price(
    0,
    "JABON",
    99,
    0,
  )
  expect converted(invoice_of(lines, [soap_only, general]), rules).size == 2
}

test "an old invoice that doesn't add up is set aside" {
  invoice = Invoice { ..invoice_of([sold(1, "ARROZ", 30)]), total: 30.01 }
  expect converted(invoice, example_rules()) fails :wrong_total(30.01, 30)
}

test "a line is split only if moving centavos isn't enough" {
  invoice = invoice_of([sold(30, "JABON", 10), sold(1, "ARROZ", 30)])
  var rules = example_rules()
  expect converted(invoice, rules) == ["JABON 30 x 8.62", "ARROZ 1 x 30.02"]

  rules.allowed.line_total = 0.01
  expect converted(invoice, rules) == ["JABON 28 x 8.62, 2 x 8.63", "ARROZ 1 x 30"]
}

test "a line is split in three if two parts can't reach its total" {
  expect converted(invoice_of([sold(100, "JABON", 10)]), example_rules())
    == ["JABON 86 x 8.62, 7 x 8.62, 7 x 8.63"]
}

test "when tax is rounded per invoice, lines with the same rates are matched together" {
  // By themselves, these lines are each 86.21 + 13.79. Taxed together they'd come to 300.01.
  invoice = invoice_of(List.filled(3, sold(1, "JABON", 100)))
  var rules = example_rules()
  expect converted(invoice, rules) == ["JABON 1 x 86.21", "JABON 1 x 86.21", "JABON 1 x 86.21"]

  rules.rounding.tax = :per_invoice
  expect converted(invoice, rules) == ["JABON 1 x 86.2", "JABON 1 x 86.21", "JABON 1 x 86.21"]
}

test "when tax is rounded per invoice, only other rates can make up a skipped total" {
  var rules = example_rules()
  rules.rounding.tax = :per_invoice
  expect converted(invoice_of([sold(2, "JABON", 49.50)]), rules) fails :no_match(99)
  expect converted(invoice_of([sold(2, "JABON", 49.50), sold(1, "ARROZ", 30)]), rules)
    == ["JABON 2 x 42.67", "ARROZ 1 x 30.01"]
}

test "a weighed line's price comes from the old price, and not from its rounded amount" {
  // The amount is 0.95, which would be 190.00 a kilo.
  expect converted(invoice_of([sold(0.005, "QUESO", 189.90)]), example_rules())
    == ["QUESO 0.005 x 189.9"]
}

// The example's rules, with a bundle PAQUETE that holds only this much cheese.
fn with_packet(quantity: money.Quantity) -> Rules {
  var rules = example_rules()
  rules.catalog["PAQUETE"] = [Part { ..rules.catalog["QUESO"][0], quantity }]
  rules
}

test "a bundle of one weighed product is still a bundle" {
  expect converted(invoice_of([sold(3, "PAQUETE", 90)]), with_packet(0.5)) == ["QUESO 1.5 x 180"]
  invoice = invoice_of([sold(0.5, "PAQUETE", 90)])
  expect converted(invoice, with_packet(1)) fails :too_many_decimals(0, "PAQUETE", 0.5, 0)
}

test "a gram may cost a trillion pesos a kilo, and no more" {
  line = each(sold(0.001, "QUESO", 1_000_000_000_000), sold(1, "PAQUETE", 1_000_000_000))
  rules = with_packet(0.001)
  expect converted(invoice_of([line]), rules) == ["QUESO 0.001 x 1000000000000"]

  dearer = given(1, "PAQUETE", each(1_000_000_000.01, 1_000_000_000_000))
  expect converted(invoice_of([dearer]), rules) fails :too_dear(0, "QUESO")
}

test "a free weighed line is discounted by what the new system works out for it" {
  var rules = example_rules()
  (mode, amount) = each((Round.half_up, "63.24"), (Round.down, "63.23"))
  rules.rounding.mode = mode
  expect converted(invoice_of([given(0.333, "QUESO", 189.90)]), rules)
    == ["QUESO 0.333 x 189.9 - {amount}"]
}

test "a line whose amount is 0.00 stays at nothing by its price, and never by a discount" {
  var rules = example_rules()
  invoice = invoice_of([sold(0.001, "QUESO", 4), sold(1, "ARROZ", 30)])
  expect converted(invoice, rules) == ["QUESO 0.001 x 4", "ARROZ 1 x 30"]

  rules.rounding.mode = :up
  expect converted(invoice, rules) fails :not_at_nothing(0, "QUESO")

  rules.allowed.unit_price = 4
  expect converted(invoice, rules) == ["QUESO 0.001 x 0", "ARROZ 1 x 30"]
}

test "a line of 0.00 takes the nearest price that leaves it at nothing" {
  (mode, price_decimals, old_price, new_price): (Round, Int, Money, Str) = each(
    (:half_up, 2, 5.01, "4.99"),
    (:half_up, 6, 5.01, "4.999999"),
    (:half_even, 2, 5.02, "5"),
    (:half_down, 4, 5.01, "5"),
    (:down, 2, 9.99, "9.99"),
    (:up, 2, 0.02, "0"),
  )
  var rules = example_rules()
  rules.rounding = Rounding { mode, price_decimals, tax: each(:per_line, :per_invoice) }
  line = old_system.Line { ..sold(0.001, "QUESO", old_price), amount: 0 }
  expect converted(invoice_of([line]), rules) == ["QUESO 0.001 x {new_price}"]
}

test "a line of 0.00 that can't stay at nothing is set aside, unless it's marked free" {
  var rules = example_rules()
  rules.rounding.mode = :up
  input = invoice_text("J-7", [line_text("0.001", "QUESO", "4.00")], "0.00")
    + invoice_text("J-8", [line_text("0.001", "QUESO", "4.00", `,"free":true`)], "0.00")
  results = run(input, rules)
  expect results.imported.cells(goods) == ["J-8 | QUESO | 0.001 | 4.00 | 0.01"]
  expect results.reasons.cells("invoice reason") == [
    "J-7 | QUESO on line 1 is 0.00 and isn't marked free, but no allowed price leaves it at nothing",
  ]
}

test "a line of 0.00 is given a lower price, and no discount" {
  input = invoice_text("J-9", [line_text("0.001", "QUESO", "5.00", `,"amount":0.00`)], "0.00")
  expect run(input).imported.cells(goods) == ["J-9 | QUESO | 0.001 | 4.99 | 0.00"]
}

type Sku = soap | rice | beer | party | kibble | basket
type Scale = Int where 0 <= it <= 14
type Percent = Int where 0 <= it <= 100

// The scales are powers of ten, so that tiny and huge lines are as likely as ordinary ones.
data Sale { sku: Sku, count: u8, count_scale: Scale, centavos: u8, price_scale: Scale, free: Bool }
type Sales = List<Sale> where 1 <= it.size <= 4

fn Sale.line(self) -> old_system.Line {
  count = min(1 + Int(@count) * 10.pow(@count_scale), 1_000_000_000_000_000)
  old_system.Line {
    sku: ["JABON", "ARROZ", "CERVEZA", "FIESTA", "CROQUETAS", "CANASTA"][Int(@sku)],
    quantity: if @sku is :kibble {
      Measure.units(count)
    } else {
      Measure(min(count, 1_000_000_000_000))
    },
    price: Money.units(min(Int(@centavos) * 10.pow(@price_scale), 100_000_000_000_000)),
    free: @free,
  }
}

fn is_tiny(line: old_system.Line) -> Bool {
  not line.free and line.price > 0 and expected_amount(line) == 0
}

test "under any rules, an invoice passes the checks or is refused" (
  sales: Sales,
  percent: Percent,
  rounding: Rounding,
  allowed: Allowed,
  rates: Rates,
) {
  set_time_limit(120s)
  var rules = Rules { ..example_rules(), rounding, allowed }
  product = Product { sku: "JABON", rates, is_discountable: true }
  rules.catalog["JABON"] = [Part { product, quantity: 1, weight: 1 }]
  rules.catalog["CROQUETAS"][0].product.rates = rates
  var invoice = Invoice {
    ..invoice_of([sold(1, "ARROZ", 0)]),
    lines: sales.map(sale => sale.line()),
  }

  unpacked = items.unpack(invoice, rules) catch :too_large { return }
  room = unpacked.filter(item => item.product.is_discountable).sum(item => item.paid())
  amount = (room * percent).div(100, :down)
  invoice.discounts = [Discount { name: "a", amount }]
  invoice.total = unpacked.sum(item => item.paid()) - amount

  entries = convert(invoice, rules) catch refusal {
    is_huge_basket =
      invoice.lines.any(line => line.sku == "CANASTA" and line.price > 500_000_000_000)
    expect refusal is :no_match(_) | :no_price(..)
      or (refusal is :too_dear(..) and is_huge_basket)
      or (refusal is :not_at_nothing(at, _) and is_tiny(invoice.lines[at]))
    return
  }

  expect recalculate(entries, rounding).gross() == invoice.total
}

test "a whole quantity of a weighed product is converted as a counted one is" (
  count: u8,
  centavos: u16,
  rounding: Rounding,
) {
  rules = Rules { ..example_rules(), rounding }
  outcomes = ["JABON", "CROQUETAS"].map(sku => {
    invoice = invoice_of([sold(Measure(1 + Int(count)), sku, Money.units(centavos))])
    describe(convert(invoice, rules)[0].lines) catch :no_price(..) | :no_match(_) { "set aside" }
  })

  expect outcomes[0] == outcomes[1]
}

test "the largest amount and quantity are converted" {
  var rules = example_rules()
  rules.rounding.price_decimals = each(2, 6)
  rules.rounding.tax = each(:per_line, :per_invoice)
  line = each(
    sold(1_000_000_000_000, "JABON", 1),
    sold(1, "ARROZ", 1_000_000_000_000),
    sold(999_999_999_999.999, "CROQUETAS", 1),
  )
  expect recalculate(convert(invoice_of([line]), rules), rules.rounding).gross()
    == 1_000_000_000_000
}
