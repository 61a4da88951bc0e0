// Rules and invoices for the tests to share.
import time
import ./money { Amount, Quantity }
import ./old_system { Discount, Invoice, Line }
import ./rules { Rules }

pub const rules_text: [u8] = embed "../example/rules.json"

pub fn example_rules() -> Rules { rules.parse(rules_text) }

pub fn sold(quantity: Quantity, sku: Str, price: Amount) -> Line { Line { sku, quantity, price } }

pub fn given(quantity: Quantity, sku: Str, price: Amount) -> Line {
  Line { sku, quantity, price, free: true }
}

// Returns an invoice whose total agrees with its lines and discounts.
pub fn invoice_of(lines: [Line], discounts: [Discount] = []) -> Invoice {
  charged = lines.filter(line => not line.free).sum(line => line.price * line.quantity)
  Invoice {
    id: "A-1",
    date: time.Date.of(2026, 11, 3) else panic("that's a date"),
    customer: "Lupita",
    lines: copy lines,
    discounts,
    total: charged - discounts.sum(discount => discount.amount),
  }
}
