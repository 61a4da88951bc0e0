// Why taking the narrowest first finds room for nested discounts, whenever there is any.
part of discounts

spec fn is_narrowest_first(items: [Item], invoice: Invoice, order: [Int]) -> Bool {
  every at, index in order {
    every earlier in order[..at] {
      room_for(items, invoice, earlier) <= room_for(items, invoice, index)
    }
  }
}

// The most that these discounts could take from the items that qualify for `outer`.
spec fn reach_into(items: [Item], invoice: Invoice, indexes: [Int], outer: Int) -> Int {
  indexes.sum(index => if are_apart(items, invoice, index, outer) {
    0
  } else {
    discount_centavos(invoice, index)
  })
}

// Whether the discounts before this one in the order could leave too little for it.
spec fn is_crowded_out(items: [Item], invoice: Invoice, order: [Int], at: Int) -> Bool {
  index = order.get(at) else return false
  reach_into(items, invoice, order[..at], index) + discount_centavos(invoice, index)
    > room_for(items, invoice, index)
}

spec fn takes_only_from(before: [Item], after: [Item], invoice: Invoice, index: Int) -> Bool {
  after.size == before.size and every at, item in before {
    0 <= item.centavos_paid() - after[at].centavos_paid() <= room_on(item, invoice, index)
  }
}

spec fn is_reduced(before: [Item], after: [Item]) -> Bool {
  only_shares_differ(before, after)
    and every at, item in before { 0 <= after[at].centavos_paid() <= item.centavos_paid() }
}

// What the discounts that are `done` have taken from each discount's items lies between the least
// that they had to and the most that they could.
spec fn has_spread(before: [Item], after: [Item], invoice: Invoice, done: [Int]) -> Bool {
  is_reduced(before, after) and every outer in 0..invoice.discounts.size {
    demand_on(before, invoice, done, outer)
      <= room_for(before, invoice, outer) - room_for(after, invoice, outer)
      <= reach_into(before, invoice, done, outer)
  }
}

proof fn spreading_one(
  first: [Item],
  before: [Item],
  after: [Item],
  invoice: Invoice,
  done: [Int],
  index: Int,
) {
  require has_spread(first, before, invoice, done)
  require only_shares_differ(before, after) and takes_only_from(before, after, invoice, index)
  require total_discount(after).units
    == total_discount(before).units + discount_centavos(invoice, index)

  claim has_spread(first, after, invoice, done + [index])

  prove every outer in 0..invoice.discounts.size {
    demand_on(first, invoice, done + [index], outer)
      <= room_for(first, invoice, outer) - room_for(after, invoice, outer)
      <= reach_into(first, invoice, done + [index], outer)
  } by {
    taken_from(first, before, after, invoice, index, outer)
  }
}

proof fn taken_from(
  first: [Item],
  before: [Item],
  after: [Item],
  invoice: Invoice,
  index: Int,
  outer: Int,
) {
  require is_reduced(first, before)
  require only_shares_differ(before, after) and takes_only_from(before, after, invoice, index)

  spec taken = room_for(before, invoice, outer) - room_for(after, invoice, outer)
  spec amount = total_discount(after).units - total_discount(before).units
  claim 0 <= taken <= amount
  claim if is_within(first, invoice, index, outer) { taken == amount }
  claim if are_apart(first, invoice, index, outer) { taken == 0 }
}

proof fn all_spread(before: [Item], after: [Item], invoice: Invoice, order: [Int]) {
  require is_permutation(order, range_list(0, invoice.discounts.size))

  claim order.sum(index => discount_centavos(invoice, index))
    == invoice.discounts.sum(discount => discount.amount).units
  claim every index in 0..invoice.discounts.size { order.has(index) }
  claim if has_spread(before, after, invoice, order) { not is_overdrawn(before, invoice) }
}

proof fn narrowest_first_fits(items: [Item], invoice: Invoice, order: [Int]) {
  require is_permutation(order, range_list(0, invoice.discounts.size))
  require is_narrowest_first(items, invoice, order)

  claim if none_below_zero(items) and are_nested(items, invoice) {
    every at in 0..order.size {
      if is_crowded_out(items, invoice, order, at) { is_overdrawn(items, invoice) }
    }
  } by {
    prove every at in 0..order.size {
      if is_crowded_out(items, invoice, order, at) { is_overdrawn(items, invoice) }
    } by {
      crowded_out(items, invoice, order, at)
    }
  }
}

proof fn crowded_out(items: [Item], invoice: Invoice, order: [Int], at: Int) {
  require is_permutation(order, range_list(0, invoice.discounts.size)) and 0 <= at < order.size
  require is_narrowest_first(items, invoice, order) and are_nested(items, invoice)
  require is_crowded_out(items, invoice, order, at)

  claim is_overdrawn(items, invoice)

  outer = order[at]
  prove every inner in order[..at] {
    are_apart(items, invoice, inner, outer) or is_within(items, invoice, inner, outer)
  } by {
    no_wider(items, invoice, inner, outer)
  }

  prove reach_into(items, invoice, order[..at], outer)
    <= demand_on(items, invoice, order[..at], outer)
}

// A discount that holds another and is no wider has the same items.
proof fn no_wider(items: [Item], invoice: Invoice, inner: Int, outer: Int) {
  require room_for(items, invoice, inner) <= room_for(items, invoice, outer)

  claim if is_within(items, invoice, outer, inner) { is_within(items, invoice, inner, outer) }
}
