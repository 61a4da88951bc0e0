// Rules and invoices for the tests to share.
import time
import ./items { Item, Share }
import ./money { Amount, Measure, Money, Quantity, UnitPrice, quantity_text }
import ./new_system { Rates }
import ./old_system { Discount, Invoice, Line }
import ./rules { Allowed, Product, Rules }

pub const rules_text: [u8] = embed "../example/rules.json"

pub fn example_rules() -> Rules { rules.parse(rules_text) }

// The example's rules, with this allowed adjustment and this many decimals in a price.
pub fn allowing(unit_price: UnitPrice, line_total: Money, decimals: Int = 2) -> Rules {
  var changed = example_rules()
  changed.allowed = Allowed { unit_price, line_total }
  changed.rounding.price_decimals = decimals
  changed
}

pub fn sold(quantity: Quantity, sku: Str, price: Amount) -> Line { Line { sku, quantity, price } }

pub fn given(quantity: Quantity, sku: Str, price: Amount) -> Line {
  Line { sku, quantity, price, free: true }
}

// A line's amount, worked out apart from the code's own.
pub fn expected_amount(line: Line) -> Money {
  line.amount else Money.units(Int((i128(line.price.units) * line.quantity.units + 500) / 1000))
}

// Returns an invoice whose total agrees with its lines and discounts.
pub fn invoice_of(lines: [Line], discounts: [Discount] = []) -> Invoice {
  charged = lines.filter(line => not line.free).sum(line => expected_amount(line))
  Invoice {
    id: "A-1",
    date: time.Date.of(2026, 11, 3) else panic("that's a date"),
    customer: "Lupita",
    lines: copy lines,
    discounts,
    total: charged - discounts.sum(discount => discount.amount),
  }
}

// An item with 16% IVA, as the search is given it.
pub fn soap(quantity: Quantity, listed: Money, discount: Money = 0) -> Item {
  product = Product { sku: "JABON", rates: Rates { iva: 0.16 }, is_discountable: true }
  shares: List<Share> = [Share { discount: 0, amount: discount }]
  Item { old_line: 0, product, quantity, listed, shares }
}

// Returns each size that one part of a split line may have: whole units, with or without the whole
// of the fraction, that leave at least one unit.
pub fn first_parts(quantity: Quantity) -> List<Quantity> {
  var parts = List<Quantity>()
  for units in 1..quantity.to_int(:down) {
    parts.push(Measure(units))
    if quantity % 1 != 0 { parts.push(quantity - Measure(units)) }
  }

  parts
}

// Describes new lines, as in "2 x 8.62 - 0.50, 1 x 8.63".
pub fn describe(lines: [new_system.Line]) -> Text {
  texts = lines.map(line => {
    discount = if line.discount == 0 { "" } else { " - {line.discount}" }
    price = line.unit_price.text().without_trailing_zeros()
    "{quantity_text(line.quantity)} x {price}{discount}"
  })

  texts.join(", ")
}
