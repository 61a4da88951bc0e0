import ./samples { describe, example_rules }

fn soap(quantity: money.Quantity, listed: Money, discount: Money = 0) -> Item {
  product = rules.Product { sku: "JABON", rates: Rates { iva: 0.16 }, is_discountable: true }
  shares: List<items.Share> = [items.Share { discount: 0, amount: discount }]
  Item { old_line: 0, product, quantity, listed, shares }
}

fn allowing(unit_price: UnitPrice, line_total: Money, decimals: Int = 2) -> Rules {
  var changed = example_rules()
  changed.allowed = Allowed { unit_price, line_total }
  changed.rounding.price_decimals = decimals
  changed
}

// Describes the candidates that have this many lines, in order of their totals.
fn ways(item: Item, limits: Rules, lines: Int = 1) -> List<Text> {
  for_item(item, limits)
    .filter(way => way.lines.size == lines)
    .sorted_by(way => way.charge.gross())
    .map(way => "{describe(way.lines)} = {way.charge.gross()}")
}

test "both limits bound the prices that are tried" {
  expect ways(soap(1, 99), allowing(1, 0.01)) == ["1 x 85.34 = 98.99", "1 x 85.35 = 99.01"]
  expect ways(soap(1, 99), allowing(0.009, 1)) == ["1 x 85.34 = 98.99"]
  expect ways(soap(1, 99), allowing(1, 0)).is_empty()
}

test "more decimals let a single line reach its total" {
  expect ways(soap(100, 1000), allowing(0.02, 0)).is_empty()
  expect ways(soap(100, 1000), allowing(0.02, 0, decimals: 4)) == ["100 x 8.6207 = 1000.00"]
  expect ways(soap(1, 100), allowing(0.02, 0, decimals: 6)) == ["1 x 86.206897 = 100.00"]
}

test "a price at the very edge of the limit is found" {
  expect ways(soap(1, 99), allowing(0.000172, 0.01, decimals: 6))
    == ["1 x 85.344828 = 98.99", "1 x 85.345 = 99.01"]
}

test "a discount loses its tax, and may be rounded either way" {
  expect ways(soap(1, 116, 11.60), allowing(0, 0.05)) == ["1 x 100 - 10.00 = 104.40"]
  expect ways(soap(1, 116, 10), allowing(0, 0.05))
    == ["1 x 100 - 8.63 = 105.99", "1 x 100 - 8.62 = 106.00"]
}

test "what cost nothing keeps its price and is discounted in full" {
  item = each(Item { ..soap(100, 1000), is_free: true }, soap(100, 1000, 1000))
  expect ways(item, allowing(1, 1)) == ["100 x 8.62 - 862.00 = 0.00"]
}

test "what was paid for never becomes free" {
  expect ways(soap(1, 0.01), allowing(1, 0.01)) == ["1 x 0.01 = 0.01", "1 x 0.02 = 0.02"]
}
