// Spreads the discounts at the bottom of an invoice over the items that qualified for them.
import ./items { Item, Share }
import ./old_system { Discount, Invoice }
import ./refusal { Refusal }
import ./rules { Rules }

// Spreads each discount in turn, in proportion to what the earlier ones left to pay.
pub fn spread(edit items: List<Item>, invoice: Invoice, rules: Rules) {
  for index, discount in invoice.discounts {
    // A misspelled code would otherwise move its part of the discount to the other lines.
    if discount.only is some(skus)
        and skus.first_where(sku => not rules.catalog.has(sku)) is some(unknown) {
      fail Refusal.unknown_sku(unknown)
    }

    if discount.amount > 0 { spread_one(edit items, invoice, index) }
  }
}

fn qualifies(item: Item, invoice: Invoice, discount: Discount) -> Bool {
  if item.is_free or not item.product.is_discountable { return false }
  skus = discount.only else return true
  skus.has(invoice.lines[item.old_line].sku)
}

fn spread_one(edit items: List<Item>, invoice: Invoice, index: Size) {
  discount = invoice.discounts[index]
  balances = items.map(item => if qualifies(item, invoice, discount) { item.paid() } else { 0 })
  room = balances.sum()
  if discount.amount > room {
    fail Refusal.discount_too_large(discount.name, discount.amount, room)
  }

  amounts = discount.amount.split_by_weights(balances.map(balance => balance.units))
    else panic("there's room for the discount, so some balance is positive")
  for at, amount in amounts {
    if amount != 0 { items[at].shares.push(Share { discount: index, amount }) }
  }
}
