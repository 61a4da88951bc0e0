// Converts one old invoice, or says why it has to be set aside.
import ./discounts
import ./entry { Entry, recalculate }
import ./items
import ./old_system { Invoice }
import ./refusal { Refusal }
import ./rules { Rules }
import ./search

pub fn convert(invoice: Invoice, rules: Rules) -> List<Entry> {
  // The new system gets what the customer paid.
  claim if succeeds { recalculate(result, rules.rounding).gross() == invoice.total }
  claim if succeeds {
    every entry in result { entry.is_faithful(rules) }
  }

  var unpacked = items.unpack(invoice, rules)
  discounts.spread(edit unpacked, invoice, rules)
  owed = unpacked.sum(item => item.paid())
  if owed != invoice.total { fail Refusal.wrong_total(invoice.total, owed) }

  lines = search.find_lines(unpacked, rules)
  entries = List.filled_by(unpacked.size, at => Entry { item: unpacked[at], lines: lines[at] })
  if not entries.all(entry => entry.is_faithful(rules))
      or recalculate(entries, rules.rounding).gross() != invoice.total {
    panic("the search proposed lines that break the rules")
  }

  entries
}
