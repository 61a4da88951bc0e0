import ./old_system
import ./samples { example_rules, invoice_of, sold }

// Two units of untaxed rice at 10.00, priced just as they were.
fn rice() -> Entry {
  item = items.unpack(invoice_of([sold(2, "ARROZ", 10)]), example_rules())[0]
  Entry { item, lines: [Line { quantity: 2, unit_price: 10, rates: item.product.rates }] }
}

test "a changed quantity is caught, even at the same total" {
  var entry = rice()
  expect entry.is_faithful(example_rules())
  entry.lines[0] = Line { ..entry.lines[0], quantity: 1, unit_price: 20 }
  expect not entry.keeps_quantity()
}

test "a part under one unit is caught, and so is a fraction that's divided" {
  (first, second, is_fine): (money.Quantity, money.Quantity, Bool) =
    each((1, 1.5, true), (2, 0.5, false), (1.25, 1.25, false), (1.5, 1.5, false))
  var entry = rice()
  entry.item.product.quantity_decimals = 3
  entry.lines = [first, second].map(quantity => Line { ..entry.lines[0], quantity })
  expect entry.has_no_crumbs() == is_fine
}

test "a fraction of a counted product is caught" {
  var entry = rice()
  entry.lines[0].quantity = 2.5
  expect not entry.has_no_crumbs()
}

test "a discount that's invented, lost or changed is caught" {
  var entry = rice()
  share: Money = each(0, 1, 20)
  if share > 0 {
    entry.item.shares.push(items.Share { discount: 0, amount: share })
  }

  entry.lines[0].discount = each(-0.01, 0, 0.99, 1, 1.01, 20, 20.01)
  expect entry.keeps_discount(:half_up) == (entry.lines[0].discount == share)
}

test "a discount on a line of 0.00 is caught, unless it's marked free" {
  line = old_system.Line { ..sold(0.001, "QUESO", 4), free: each(true, false) }
  item = items.unpack(invoice_of([line]), example_rules())[0]
  discounted = Line { quantity: 0.001, unit_price: 4, discount: 0.01, rates: item.product.rates }
  expect Entry { item, lines: [discounted] }.keeps_discount(:up) == line.free
}

test "a price is caught if it's too far off, or has too many decimals" {
  var entry = rice()
  entry.lines[0].unit_price = each(9.98, 10.02)
  expect entry.is_within_limits(example_rules())
  entry.lines[0].unit_price = each(9.97, 10.03, 10.001)
  var rules = example_rules()
  rules.allowed.line_total = 1
  expect not entry.is_within_limits(rules)
}

test "a total that's too far off is caught" {
  var entry = rice(), rules = example_rules()
  entry.lines[0].unit_price = each(9.98, 10.02)
  rules.allowed.line_total = 0.03
  expect not entry.is_within_limits(rules)
}

test "no limit lets a free case be charged for, or a rate be changed" {
  var entry = rice(), rules = example_rules()
  rules.allowed.line_total = 100
  if each(true, false) { entry.item.is_free = true } else { entry.lines[0].rates.iva = 0.16 }
  expect not entry.is_within_limits(rules)
}
