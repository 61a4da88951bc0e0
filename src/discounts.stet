// Spreads the discounts at the bottom of an invoice over the items that qualified for them.
part proofs/discounts

import ./items { Item, Share }
import ./money { Money, is_in_proportion }
import ./old_system { Discount, Invoice }
import ./refusal { Refusal }
import ./rules { Rules }

// Whether the item has a share of a discount that wasn't meant for it.
pub spec fn has_stray_share(item: Item, invoice: Invoice) -> Bool {
  any share in item.shares { is_excluded(item, invoice, share.discount) }
}

pub spec fn is_excluded(item: Item, invoice: Invoice, index: Int) -> Bool {
  line = invoice.lines.get(item.old_line) else return true
  discount = invoice.discounts.get(index) else return true
  line.free
    or (not item.is_free and item.listed == 0)
    or not item.product.is_discountable
    or (discount.only is some(skus) and not skus.has(line.sku))
}

spec fn total_discount(items: [Item]) -> Money {
  items.sum(item => item.shares.sum(share => share.amount))
}

// How much of one discount the items have between them.
pub spec fn spread_of(items: [Item], index: Int) -> Money {
  items.sum(item => item.shares.sum(share => if share.discount == index {
    share.amount
  } else {
    0
  }))
}

// What's left to pay on the item, if it qualifies for this discount.
spec fn room_on(item: Item, invoice: Invoice, index: Int) -> Int {
  if is_excluded(item, invoice, index) { 0 } else { item.centavos_paid() }
}

spec fn room_for(items: [Item], invoice: Invoice, index: Int) -> Int {
  items.sum(item => room_on(item, invoice, index))
}

spec fn only_shares_differ(before: [Item], after: [Item]) -> Bool {
  after.size == before.size
    and every at, item in after { item == Item { ..before[at], shares: item.shares } }
}

// Whether no item with anything to pay qualifies for both discounts.
spec fn are_apart(items: [Item], invoice: Invoice, one: Int, other: Int) -> Bool {
  every item in items {
    room_on(item, invoice, one) == 0 or room_on(item, invoice, other) == 0
  }
}

// Whether all that `inner` may be taken from qualifies for `outer` too.
spec fn is_within(items: [Item], invoice: Invoice, inner: Int, outer: Int) -> Bool {
  every item in items {
    room_on(item, invoice, inner) <= room_on(item, invoice, outer)
  }
}

// Whether no two discounts only partly overlap.
spec fn are_nested(items: [Item], invoice: Invoice) -> Bool {
  every one in 0..invoice.discounts.size {
    every other in 0..invoice.discounts.size {
      are_apart(items, invoice, one, other)
        or is_within(items, invoice, one, other)
        or is_within(items, invoice, other, one)
    }
  }
}

spec fn discount_centavos(invoice: Invoice, index: Int) -> Int {
  discount = invoice.discounts.get(index) else return 0
  discount.amount.units
}

// How much of these discounts has to come out of the items that qualify for `outer`.
spec fn demand_on(items: [Item], invoice: Invoice, indexes: [Int], outer: Int) -> Int {
  indexes.sum(inner => if is_within(items, invoice, inner, outer) {
    discount_centavos(invoice, inner)
  } else {
    0
  })
}

// Whether some discount's items can't bear it together with those that are within it. No sharing
// fits then, and the order listed plays no part in this.
spec fn is_overdrawn(items: [Item], invoice: Invoice) -> Bool {
  any outer in 0..invoice.discounts.size {
    demand_on(items, invoice, range_list(0, invoice.discounts.size), outer)
      > room_for(items, invoice, outer)
  }
}

spec fn none_below_zero(items: [Item]) -> Bool { items.all(item => item.centavos_paid() >= 0) }

// Spreads the discounts in the order listed, or if one doesn't fit that way, narrowest first.
pub fn spread(edit items: List<Item>, invoice: Invoice, rules: Rules) {
  claim only_shares_differ(old items, items)
  claim if none_below_zero(old items) { none_below_zero(items) }
  claim every at, item in items {
    if has_stray_share(item, invoice) { has_stray_share((old items)[at], invoice) }
  }

  claim succeeds or fails :unknown_sku(_) or fails :discount_too_large(_, _, _)

  // The discounts are given in full.
  claim if succeeds {
    total_discount(items)
      == total_discount(old items) + invoice.discounts.sum(discount => discount.amount)
  }

  claim if succeeds {
    every index, discount in invoice.discounts {
      spread_of(items, index) == spread_of(old items, index) + discount.amount
    }
  }

  // Unless some only partly overlap, they fit just when the lines can bear them, in whatever order
  // they're listed.
  claim if succeeds and none_below_zero(old items) { not is_overdrawn(old items, invoice) }
  claim if fails :discount_too_large(_, _, _)
      and none_below_zero(old items)
      and are_nested(old items, invoice) {
    is_overdrawn(old items, invoice)
  }

  // If they fit as listed, that stands.
  claim if spread_in_order(old items, invoice, as_listed(invoice), rules) returns spread_items {
    succeeds and items == spread_items
  }

  items = spread_in_order(items, invoice, as_listed(invoice), rules) catch :discount_too_large(..) {
    order = narrowest_first(items, invoice)
    proof narrowest_first_fits(items, invoice, order)
    spread_in_order(items, invoice, order, rules)
  }
}

fn as_listed(invoice: Invoice) -> List<Int> {
  claim result == range_list(0, invoice.discounts.size)

  List.filled_by(invoice.discounts.size, index => index)
}

// Returns the discounts' indexes, by what their items come to. A tie keeps the order listed.
fn narrowest_first(items: [Item], invoice: Invoice) -> List<Int> {
  claim is_permutation(result, range_list(0, invoice.discounts.size))
  claim is_narrowest_first(items, invoice, result)

  rooms = invoice.discounts.map(discount => balances_for(items, invoice, discount).sum())
  prove every index, room in rooms { room.units == room_for(items, invoice, index) }
  as_listed(invoice).sorted_by(index => rooms[index])
}

// Spreads each discount in turn, in proportion to what the earlier ones left to pay.
fn spread_in_order(before: [Item], invoice: Invoice, order: [Int], rules: Rules) -> List<Item> {
  proved require is_permutation(order, range_list(0, invoice.discounts.size))

  claim succeeds or fails :unknown_sku(_) or fails :discount_too_large(_, _, _)
  claim if succeeds { only_shares_differ(before, result) }
  claim if succeeds and none_below_zero(before) {
    none_below_zero(result) and not is_overdrawn(before, invoice)
  }

  claim if succeeds {
    every at, item in result {
      if has_stray_share(item, invoice) { has_stray_share(before[at], invoice) }
    }
  }

  claim if succeeds {
    total_discount(result)
      == total_discount(before) + invoice.discounts.sum(discount => discount.amount)
  }

  claim if succeeds {
    every index, discount in invoice.discounts {
      spread_of(result, index) == spread_of(before, index) + discount.amount
    }
  }

  claim if fails :discount_too_large(_, _, _) and none_below_zero(before) {
    any at in 0..order.size { is_crowded_out(before, invoice, order, at) }
  }

  var items = copy before
  for at, index in order {
    invariant total_discount(items).units
      == total_discount(before).units + order[..at].sum(each => discount_centavos(invoice, each))
    invariant every other in 0..invoice.discounts.size {
      spread_of(items, other).units - spread_of(before, other).units
        == if order[..at].has(other) { discount_centavos(invoice, other) } else { 0 }
    }

    // This bounds the room that's left for each discount, from above and below.
    invariant if none_below_zero(before) { has_spread(before, items, invoice, order[..at]) }

    // A misspelled code would otherwise move its part of the discount to the other lines.
    discount = invoice.discounts[index]
    if discount.only is some(skus)
        and skus.first_where(sku => not rules.catalog.has(sku)) is some(unknown) {
      fail Refusal.unknown_sku(unknown)
    }

    prove not order[..at].has(index)
    spec earlier = items
    if discount.amount > 0 { spread_one(edit items, invoice, index) }
    prove if none_below_zero(before) { has_spread(before, items, invoice, order[..at + 1]) } by {
      spreading_one(before, earlier, items, invoice, order[..at], index)
    }
  }

  proof all_spread(before, items, invoice, order)
  items
}

pub fn qualifies(item: Item, invoice: Invoice, discount: Discount) -> Bool {
  line = invoice.lines[item.old_line]
  if line.free or item.is_zero_line() or not item.product.is_discountable { return false }
  skus = discount.only else return true
  skus.has(line.sku)
}

// Returns what's left to pay on each item, or 0 if it doesn't qualify.
fn balances_for(items: [Item], invoice: Invoice, discount: Discount) -> List<Money> {
  items.map(item => if qualifies(item, invoice, discount) { item.paid() } else { 0 })
}

fn spread_one(edit items: List<Item>, invoice: Invoice, index: Size) {
  claim only_shares_differ(old items, items)
  claim if none_below_zero(old items) { none_below_zero(items) }
  claim every at, item in items {
    if has_stray_share(item, invoice) { has_stray_share((old items)[at], invoice) }
  }

  claim if succeeds {
    total_discount(items) == total_discount(old items) + invoice.discounts[index].amount
  }

  claim if succeeds {
    every other: Int {
      spread_of(items, other) - spread_of(old items, other)
        == if other == index { invoice.discounts[index].amount } else { 0 }
    }
  }

  claim succeeds == (invoice.discounts[index].amount.units <= room_for(old items, invoice, index))
  claim if succeeds and none_below_zero(old items) {
    takes_only_from(old items, items, invoice, index)
  }

  // Each item is relieved of its own part of the discount, and not another's.
  claim if succeeds {
    every at, item in old items {
      is_in_proportion(
        item.centavos_paid() - items[at].centavos_paid(),
        invoice.discounts[index].amount.units,
        room_on(item, invoice, index),
        room_for(old items, invoice, index),
      )
    }
  }

  amounts = shares_of(items, invoice, index)
  for at, amount in amounts {
    invariant every other, item in old items {
      item.centavos_paid() - items[other].centavos_paid()
        == if other < at { amounts[other].units } else { 0 }
    }

    invariant every other: Int {
      spread_of(items, other) - spread_of(old items, other)
        == if other == index { amounts[..at].sum() } else { 0 }
    }

    if amount != 0 { items[at].shares.push(Share { discount: index, amount }) }
  }
}

// Returns each item's share of a discount, which has to be above 0.
fn shares_of(items: [Item], invoice: Invoice, index: Size) -> List<Money> {
  require index < invoice.discounts.size

  // It's refused only if it's more than what's left on the items that qualify.
  claim succeeds == (invoice.discounts[index].amount.units <= room_for(items, invoice, index))

  claim if succeeds { result.sum() == invoice.discounts[index].amount }

  // No item that qualifies is passed over, or gets more than its part.
  claim if succeeds {
    result.size == items.size and every at, item in items {
      is_in_proportion(
        result[at].units,
        invoice.discounts[index].amount.units,
        room_on(item, invoice, index),
        room_for(items, invoice, index),
      )
    }
  }

  discount = invoice.discounts[index]
  balances = balances_for(items, invoice, discount)
  room = balances.sum()
  if discount.amount > room {
    fail Refusal.discount_too_large(discount.name, discount.amount, room)
  }

  discount.amount.split_by_weights(balances.map(balance => balance.units))
    else panic("there's room for the discount, so some balance is positive")
}
