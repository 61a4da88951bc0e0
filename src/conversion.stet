// Converts one old invoice, or says why it has to be set aside.
import ./discounts
import ./items { Item }
import ./new_system { Line }
import ./old_system { Invoice }
import ./refusal { Refusal }
import ./rules { Rules }
import ./search

// An item, with the lines that stand for it in the new system.
pub data Entry { item: Item, lines: List<Line> }

pub fn convert(invoice: Invoice, rules: Rules) -> List<Entry> {
  var unpacked = items.unpack(invoice, rules)
  discounts.spread(edit unpacked, invoice, rules)
  owed = unpacked.sum(item => item.paid())
  if owed != invoice.total { fail Refusal.wrong_total(invoice.total, owed) }

  lines = search.find_lines(unpacked, rules)
  List.filled_by(unpacked.size, at => Entry { item: unpacked[at], lines: lines[at] })
}
