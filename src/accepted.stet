// The rows that an accepted invoice adds to the results. The claims here set those rows beside the
// old invoice, so they don't depend on how it was converted.
import ./account
import ./conversion
import ./entry
import ./formulas
import ./import_file { Row }
import ./items
import ./joining
import ./layout { Layout }
import ./new_system
import ./old_system { Invoice }
import ./rules { Product, Rules }

pub data Rows { imported: List<Row>, account: List<account.Row> }

pub spec fn Rows.are_all_for(self, id: Text) -> Bool {
  @imported.all(row => row.invoice == id) and @account.all(row => row.invoice == id)
}

// Whether these rows are the whole of the old invoice, as the new system reads them.
pub spec fn is_import_of(imported: [Row], invoice: Invoice, rules: Rules) -> Bool {
  opaque
  comes_to_total(imported, invoice, rules)
    and keeps_quantities(imported, invoice, rules)
    and every at, row in imported {
      row.line == at + 1 and row.is_headed_as(invoice) and has_source(row, invoice, rules)
    }
}

spec fn comes_to_total(imported: [Row], invoice: Invoice, rules: Rules) -> Bool {
  formulas.total(imported.map(row => row.as_line(rules.rounding)), rules.rounding)
    == invoice.total.units
}

spec fn keeps_quantities(imported: [Row], invoice: Invoice, rules: Rules) -> Bool {
  every sku: Text {
    import_file.units(imported, sku) == invoice.lines.sum(line => items.old_units(line, sku, rules))
  }
}

// Whether some old line holds the row's product, and entitles it to its rates, its decimals and
// its discount.
spec fn has_source(row: Row, invoice: Invoice, rules: Rules) -> Bool {
  line = row.as_line(rules.rounding)
  any source in invoice.lines {
    rules.catalog.get(source.sku) is some(parts) and any part in parts {
      row.sku == part.product.sku
        and line.rates == part.product.rates
        and part.product.permits(line.quantity)
        and has_fair_discount(line, part.product, source, invoice, rules.rounding.mode)
    }
  }
}

spec fn has_fair_discount(
  line: new_system.Line,
  product: Product,
  source: old_system.Line,
  invoice: Invoice,
  mode: Round,
) -> Bool {
  net = formulas.net(line, mode)
  if line.discount < 0 or net < 0 { return false }
  if source.free { return net == 0 }
  if line.discount == 0 { return true }
  source.centavos() > 0 and product.is_discountable and any discount in invoice.discounts {
    if discount.only is some(skus) { skus.has(source.sku) }
  }
}

// Whether these rows explain the old invoice's total, and what some gain the others lose.
pub spec fn is_account_of(explained: [account.Row], invoice: Invoice) -> Bool {
  opaque
  explained.sum(row => row.moved) == 0
    and explained.sum(row => row.listed).units == invoice.lines.sum(line => line.centavos())
    and explained.sum(row => row.discount) == invoice.discounts.sum(discount => discount.amount)
    and explained.sum(row => row.paid) == invoice.total
    and explained.sum(row => row.new_total) == invoice.total
    and every row in explained { row.invoice == invoice.id and row.adds_up() }
}

pub fn rows(invoice: Invoice, rules: Rules, join: Bool = false) -> Rows {
  claim if succeeds { result.are_all_for(invoice.id) }
  claim if succeeds { is_import_of(result.imported, invoice, rules) }
  claim if succeeds { is_account_of(result.account, invoice) }

  entries = conversion.convert(invoice, rules)
  pieces = layout.pieces_of(entries)
  places = if join { joining.places(pieces, invoice, rules.rounding) } else { layout.apart(pieces) }
  laid_out = Layout.of(pieces, places)
  lines = laid_out.rows.map(row => row.line)
  if not laid_out.rows.all(row => row.is_faithful(invoice, rules.rounding))
      or new_system.recalculate(lines, rules.rounding)
        != entry.recalculate(entries, rules.rounding) {
    panic("rows were joined that break the rules")
  }

  imported = import_file.rows(invoice, laid_out.rows, rules.rounding)
  prove comes_to_total(imported, invoice, rules)
  prove keeps_quantities(imported, invoice, rules)
  prove every row in imported { has_source(row, invoice, rules) }
  Rows { imported, account: account.rows(invoice, entries, laid_out, rules.rounding) }
}
