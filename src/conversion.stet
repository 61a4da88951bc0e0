// Converts one old invoice, or says why it has to be set aside.
import ./discounts
import ./entry { Entry, new_units, recalculate }
import ./items
import ./old_system { Invoice }
import ./refusal { Refusal }
import ./rules { Rules }
import ./search

pub fn convert(invoice: Invoice, rules: Rules) -> List<Entry> {
  // The new system gets what the customer paid.
  claim if succeeds { recalculate(result, rules.rounding).gross() == invoice.total }
  claim if succeeds { result.sum(entry => entry.item.paid()) == invoice.total }
  claim if succeeds {
    every entry in result { entry.is_faithful(rules) }
  }

  claim if succeeds {
    result.sum(entry => entry.item.listed).units == invoice.lines.sum(line => line.centavos())
  }

  // Nothing moves by more than is allowed, and each line that's paid for gets its own discount.
  claim if succeeds {
    every entry in result {
      entry.is_near_original(rules)
        and (entry.item.is_free or entry.item.centavos_paid() == 0 or entry.passes_on_discount())
    }
  }

  // The customer gets just as much of each product.
  claim if succeeds {
    every sku: Text {
      new_units(result, sku) == invoice.lines.sum(line => items.old_units(line, sku, rules))
    }
  }

  // Discounts fall only where they were meant to.
  claim if succeeds {
    every entry in result {
      invoice.lines.get(entry.item.old_line) is some(line)
        and entry.item.comes_from(line, rules)
        and not discounts.has_stray_share(entry.item, invoice)
    }
  }

  // They're spread in full, and take no item below nothing.
  claim if succeeds {
    result.sum(entry => entry.item.discount()) == invoice.discounts.sum(discount => discount.amount)
  }

  claim if succeeds {
    every index, discount in invoice.discounts {
      discounts.spread_of(result.map(entry => entry.item), index) == discount.amount
    }
  }

  claim if succeeds {
    every entry in result { entry.item.paid() >= 0 }
  }

  // An invoice is said not to add up only if it doesn't.
  claim if fails :wrong_total(_, _) {
    invoice.total.units
      != invoice.lines.sum(line => if line.free { 0 } else { line.centavos() })
        - invoice.discounts.sum(discount => discount.amount).units
  }

  var unpacked = items.unpack(invoice, rules)
  spec as_listed = unpacked
  discounts.spread(edit unpacked, invoice, rules)
  owed = unpacked.sum(item => item.paid())
  prove owed.units == unpacked.sum(item => item.centavos_paid())
  proof paid_is_charged_less_discounts(as_listed, unpacked)
  if owed != invoice.total { fail Refusal.wrong_total(invoice.total, owed) }

  if unpacked.first_where(item => item.is_too_dear()) is some(item) {
    fail Refusal.too_dear(item.old_line, item.product.sku)
  }

  lines = search.find_lines(unpacked, rules)
  entries = List.filled_by(unpacked.size, at => Entry { item: unpacked[at], lines: lines[at] })
  if not entries.all(entry => entry.is_faithful(rules))
      or recalculate(entries, rules.rounding).gross() != invoice.total {
    panic("the search proposed lines that break the rules")
  }

  // These steps only make the proof quicker.
  prove entries.map(entry => entry.item) == unpacked
  prove entries.sum(entry => entry.item.listed) == unpacked.sum(item => item.listed)
  prove entries.sum(entry => entry.item.shares.sum(share => share.amount))
    == unpacked.sum(item => item.shares.sum(share => share.amount))
  prove every sku: Text { new_units(entries, sku) == items.units(unpacked, sku) } by {
    same_units(entries, unpacked, sku)
  }

  entries
}

proof fn same_units(entries: [Entry], unpacked: [items.Item], sku: Text) {
  require entries.size == unpacked.size
  require every at, entry in entries {
    entry.item == unpacked[at] and entry.lines.sum(line => line.quantity) == entry.item.quantity
  }

  claim new_units(entries, sku) == items.units(unpacked, sku)
}

proof fn paid_is_charged_less_discounts(as_listed: [items.Item], discounted: [items.Item]) {
  require discounted.size == as_listed.size
  require every at, item in as_listed {
    item.shares.is_empty()
      and discounted[at].listed == item.listed
      and discounted[at].is_free == item.is_free
  }

  claim as_listed.sum(item => item.shares.sum(share => share.amount)) == 0
  claim discounted.sum(item => item.centavos_paid())
    == as_listed.sum(item => if item.is_free { 0 } else { item.listed }).units
      - discounted.sum(item => item.shares.sum(share => share.amount)).units
}
