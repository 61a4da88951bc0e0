// The rows that an accepted invoice adds to the results. The claims here set those rows beside the
// old invoice, so they don't depend on how it was converted.
import ./account
import ./conversion
import ./discounts
import ./entry
import ./formulas
import ./import_file { Row }
import ./items
import ./joining
import ./layout { Layout }
import ./new_system
import ./old_system { Invoice }
import ./rules { Product, Rules }

pub data Rows { imported: List<Row>, account: List<account.Row> }

pub spec fn Rows.are_all_for(self, id: Text) -> Bool {
  @imported.all(row => row.invoice == id) and @account.all(row => row.invoice == id)
}

// Whether these rows are the whole of the old invoice, as the new system reads them.
pub spec fn is_import_of(imported: [Row], invoice: Invoice, rules: Rules) -> Bool {
  opaque
  comes_to_total(imported, invoice, rules)
    and keeps_quantities(imported, invoice, rules)
    and every at, row in imported {
      row.line == at + 1 and row.is_headed_as(invoice) and has_source(row, invoice, rules)
    }
}

spec fn comes_to_total(imported: [Row], invoice: Invoice, rules: Rules) -> Bool {
  formulas.total(imported.map(row => row.as_line(rules.rounding)), rules.rounding)
    == invoice.total.units
}

spec fn keeps_quantities(imported: [Row], invoice: Invoice, rules: Rules) -> Bool {
  every sku: Text {
    import_file.units(imported, sku) == invoice.lines.sum(line => items.old_units(line, sku, rules))
  }
}

// Whether some old line holds the row's product, and entitles it to its rates, its decimals and
// its discount.
spec fn has_source(row: Row, invoice: Invoice, rules: Rules) -> Bool {
  line = row.as_line(rules.rounding)
  any source in invoice.lines {
    rules.catalog.get(source.sku) is some(parts) and any part in parts {
      row.sku == part.product.sku
        and line.rates == part.product.rates
        and part.product.permits(line.quantity)
        and has_fair_discount(line, part.product, source, invoice, rules.rounding.mode)
    }
  }
}

spec fn has_fair_discount(
  line: new_system.Line,
  product: Product,
  source: old_system.Line,
  invoice: Invoice,
  mode: Round,
) -> Bool {
  net = formulas.net(line, mode)
  if line.discount < 0 or net < 0 { return false }
  if source.free { return net == 0 }
  if line.discount == 0 { return true }
  source.centavos() > 0 and product.is_discountable and any discount in invoice.discounts {
    if discount.only is some(skus) { skus.has(source.sku) }
  }
}

// Whether these rows explain the old invoice's total, and what some gain the others lose.
pub spec fn is_account_of(explained: [account.Row], invoice: Invoice) -> Bool {
  opaque
  explained.sum(row => row.moved) == 0
    and explained.sum(row => row.listed).units == invoice.lines.sum(line => line.centavos())
    and explained.sum(row => row.discount) == invoice.discounts.sum(discount => discount.amount)
    and explained.sum(row => row.paid) == invoice.total
    and explained.sum(row => row.new_total) == invoice.total
    and every row in explained { row.invoice == invoice.id and row.adds_up() }
}

pub fn rows(invoice: Invoice, rules: Rules, join: Bool = false) -> Rows {
  claim if succeeds { result.are_all_for(invoice.id) }
  claim if succeeds { is_import_of(result.imported, invoice, rules) }
  claim if succeeds { is_account_of(result.account, invoice) }

  // Joining sets no invoice aside, and without it the rows are the new lines as they were found.
  claim if conversion.convert(invoice, rules) returns found {
    succeeds
      and (join
        or result.imported.map(row => row.as_line(rules.rounding))
          == found.flat_map(each => each.lines))
  }

  claim if succeeds { conversion.convert(invoice, rules) returns _ }

  entries = conversion.convert(invoice, rules)
  pieces = layout.pieces_of(entries)
  places = if join { joining.places(pieces, invoice, rules.rounding) } else { layout.apart(pieces) }
  laid_out = Layout.of(pieces, places)
  lines = laid_out.rows.map(row => row.line)
  if not laid_out.rows.all(row => row.is_faithful(invoice, rules.rounding))
      or new_system.recalculate(lines, rules.rounding)
        != entry.recalculate(entries, rules.rounding) {
    panic("rows were joined that break the rules")
  }

  imported = import_file.rows(invoice, laid_out.rows, rules.rounding)
  prove every row in laid_out.rows { is_entitled(row, row.pieces[0].item, invoice, rules) } by {
    first_is_entitled(row, invoice, rules)
  }

  prove every at, row in imported { has_source(row, invoice, rules) } by {
    item_is_source(row, laid_out.rows[at], invoice, rules)
  }

  Rows { imported, account: account.rows(invoice, entries, laid_out, rules.rounding) }
}

// Whether the item's old line entitles the whole row to its rates, its decimals and its discount.
spec fn is_entitled(row: layout.Row, item: items.Item, invoice: Invoice, rules: Rules) -> Bool {
  invoice.lines.get(item.old_line) is some(source)
    and item.comes_from(source, rules)
    and row.sku == item.product.sku
    and row.line.rates == item.product.rates
    and item.product.permits(row.line.quantity)
    and has_fair_discount(row.line, item.product, source, invoice, rules.rounding.mode)
}

proof fn first_is_entitled(row: layout.Row, invoice: Invoice, rules: Rules) {
  require row.adds_up(), row.is_faithful(invoice, rules.rounding)

  spec first = row.pieces[0]

  require invoice.lines.get(first.item.old_line) is some(line)
    and first.item.comes_from(line, rules)
  require not discounts.has_stray_share(first.item, invoice)
  require first.line.rates == first.item.product.rates

  claim is_entitled(row, first.item, invoice, rules)
}

proof fn item_is_source(row: Row, held: layout.Row, invoice: Invoice, rules: Rules) {
  require held.pieces.size > 0, is_entitled(held, held.pieces[0].item, invoice, rules)
  require row.sku == held.sku, row.as_line(rules.rounding) == held.line
  claim has_source(row, invoice, rules)
}
