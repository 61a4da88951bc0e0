import ./runs { invoice_text, line_text, run }
import ./samples { example_rules, given, invoice_of, sold }

fn unpacked(lines: [old_system.Line]) -> List<Text> {
  unpack(invoice_of(lines), example_rules()).map(item => {
    free = if item.is_free { " free" } else { "" }
    "{item.old_line}: {money.quantity_text(item.quantity)} {item.product.sku} {item.listed}{free}"
  })
}

test "a bundle's amount is shared out by what its products would sell for" {
  expect unpacked([sold(3, "JABON", 10), sold(2, "FIESTA", 350)])
    == ["0: 3 JABON 30.00", "1: 24 CERVEZA 420.00", "1: 6 PAPAS 210.00", "1: 2 VASOS 70.00"]
}

test "an odd centavo goes to the product with the largest remainder" {
  expect unpacked([sold(1, "FIESTA", 350.02)])
    == ["0: 12 CERVEZA 210.01", "0: 3 PAPAS 105.01", "0: 1 VASOS 35.00"]
}

test "all of a free bundle is free" {
  expect unpacked([given(1, "FIESTA", 10)])
    == ["0: 12 CERVEZA 6.00 free", "0: 3 PAPAS 3.00 free", "0: 1 VASOS 1.00 free"]
}

test "an item is marked free, a line of 0.00, used up or paid for" {
  (line, discount, kind): (old_system.Line, Money, Kind) = each(
    (given(1, "QUESO", 4), 0, :marked_free),
    (given(0.001, "QUESO", 4), 0, :marked_free),
    (sold(0.001, "QUESO", 4), 0, :zero_line),
    (sold(1, "QUESO", 4), 4, :used_up),
    (sold(1, "QUESO", 4), 3.99, :paid_for),
  )
  var item = copy unpack(invoice_of([line]), example_rules())[0]
  if discount > 0 { item.shares.push(Share { discount: 0, amount: discount }) }
  expect item.kind() == kind
}

test "an unknown code is refused" {
  expect unpacked([sold(1, "jabon", 10)]) fails :unknown_sku("jabon")
}

test "a weighed line's amount is rounded half up" {
  expect unpacked([sold(0.125, "QUESO", 189.96), sold(0.125, "QUESO", 189.95)])
    == ["0: 0.125 QUESO 23.75", "1: 0.125 QUESO 23.74"]
}

test "a printed amount is used if it's rounded down or up, even on a free line" {
  line = old_system.Line { ..sold(0.125, "QUESO", 189.97), free: each(false, true) }
  amount: Amount = each(23.74, 23.75)
  invoice = invoice_of([old_system.Line { ..line, amount }])
  expect unpack(invoice, example_rules())[0].listed == amount
}

test "any other printed amount is refused" {
  amount: Amount = each(0, 23.73, 23.76)
  line = old_system.Line { ..sold(0.125, "QUESO", 189.96), amount, free: each(false, true) }
  expect unpacked([sold(1, "ARROZ", 10), line]) fails :wrong_amount(1, amount, 23.74, 23.75)
}

test "an amount that needs no rounding has to be printed exactly" {
  line = each(sold(2, "JABON", 10), sold(2, "FIESTA", 10), sold(0.5, "QUESO", 40))
  expect unpacked([old_system.Line { ..line, amount: 20 }]) == unpacked([line])

  amount: Amount = each(19.99, 20.01)
  expect unpacked([old_system.Line { ..line, amount }]) fails :wrong_amount(0, amount, 20, 20)
}

test "a bundle's fractions are multiplied out" {
  expect unpacked([sold(3, "CANASTA", 212.40)])
    == ["0: 1.5 QUESO 243.00", "0: 0.75 DULCES 81.00", "0: 3 JABON 313.20"]
}

test "a weight is refused if it has more decimals than its product permits" {
  expect unpacked([sold(0.125, "DULCES", 108)]) fails :too_many_decimals(0, "DULCES", 0.125, 2)
}

test "a fraction of what's sold whole is refused, and never rounded" {
  sku = each("JABON", "FIESTA", "CANASTA")
  lines = [sold(1, "ARROZ", 10), sold(1.5, sku, 10)]
  expect unpacked(lines) fails :too_many_decimals(1, sku, 1.5, 0)
}

test "what's too large to calculate is refused" {
  trillion: Quantity = 1_000_000_000_000
  expect unpacked([given(trillion, "JABON", 1_000_000_000_000)]) fails :too_large
  expect unpacked([given(trillion, "JABON", 1), sold(1, "ARROZ", 0.01)]) fails :too_large
  expect unpacked([sold(trillion, "FIESTA", 0.01)]) fails :too_large
}

test "a clerk is told of a centavo over a trillion pesos, and of an unknown code" {
  trillion = "1000000000000.00"
  over = [line_text("1", "ARROZ", trillion, `,"free":true`), line_text("1", "ARROZ", "0.01")]
  input = invoice_text("T-7", [line_text("1", "ARROZ", trillion)], trillion)
    + invoice_text("T-8", over, "0.01")
    + invoice_text("T-9", [line_text("1", "jabon", "116.00")], "116.00")
  results = run(input)
  expect results.imported.cells("invoice") == ["T-7"]
  expect results.reasons.cells("invoice reason") == [
    "T-8 | it lists over a trillion pesos, or over a trillion units on one line",
    "T-9 | jabon isn't a product or a bundle in the rules",
  ]
}
