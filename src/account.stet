// The rows of account.csv, which show a clerk how each old amount became a new one.
import csv
import ./entry { Entry, recalculate }
import ./formulas
import ./import_file
import ./layout { Layout }
import ./money { Money, quantity_text }
import ./new_system { Rounding, Totals }
import ./old_system { Invoice }

pub data Row {
  invoice: Text,
  old_line: Int? = none,
  old_sku: Text = "",
  sku: Text = "",
  quantity: Text = "",
  listed: Money = 0,
  free: Money = 0,
  discount: Money = 0,
  paid: Money = 0,
  moved: Money,
  new_total: Money,
  net: Money,
  ieps: Money,
  iva: Money,
  note: Text,
}

pub Row is csv.Csv

pub spec fn Row.adds_up(self) -> Bool {
  @listed - @free - @discount == @paid
    and @paid + @moved == @new_total
    and @net + @ieps + @iva == @new_total
}

// Whether the row shows this entry's own figures, and not just some that add up.
spec fn Row.describes(self, entry: Entry, invoice: Invoice, rounding: Rounding) -> Bool {
  item = entry.item
  invoice.lines.get(item.old_line) is some(line)
    and @old_line == item.old_line + 1
    and @old_sku == line.sku
    and @sku == item.product.sku
    and money.thousandths_in(@quantity) == item.quantity.units
    and @listed == item.listed
    and @free == (if item.is_free { item.listed } else { 0 })
    and @paid.units == item.centavos_paid()
    and @new_total.units == formulas.total(entry.lines, rounding)
    and Totals { net: @net, ieps: @ieps, iva: @iva } == entry.charge(rounding)
}

// Returns a row for each entry, and one more if taxing them together changes the tax.
pub fn rows(invoice: Invoice, entries: [Entry], layout: Layout, rounding: Rounding) -> List<Row> {
  claim every row in result { row.invoice == invoice.id and row.adds_up() }
  claim entries.size <= result.size <= entries.size + 1
    and every at, entry in entries { result[at].describes(entry, invoice, rounding) }

  // Nothing is left out: the rows come to the whole of both invoices.
  claim result.sum(row => row.paid) == entries.sum(entry => entry.item.paid())
  claim result.sum(row => row.new_total) == recalculate(entries, rounding).gross()
  claim result.sum(row => row.listed) == entries.sum(entry => entry.item.listed)
  claim result.sum(row => row.discount) == entries.sum(entry => entry.item.discount())
  claim result.sum(row => row.moved)
    == result.sum(row => row.new_total) - result.sum(row => row.paid)

  totals = recalculate(entries, rounding)
  var found = List<Row>(), unexplained = totals, next_piece = 0
  for entry in entries {
    invariant found.sum(row => row.new_total) + unexplained.gross() == totals.gross()

    charge = entry.charge(rounding)
    note = explain(invoice, entry, layout, next_piece, rounding)
    found.push(entry_row(invoice, entry, charge, note))
    unexplained = unexplained.minus(charge)
    next_piece += entry.lines.size
  }

  if unexplained != Totals {} { found.push(rounding_row(invoice, unexplained)) }
  found
}

fn entry_row(invoice: Invoice, entry: Entry, charge: Totals, take note: Text) -> Row {
  item = entry.item
  Row {
    invoice: invoice.id,
    old_line: item.old_line + 1,
    old_sku: invoice.lines[item.old_line].sku,
    sku: item.product.sku,
    quantity: quantity_text(item.quantity),
    listed: item.listed,
    free: item.free_amount(),
    discount: item.discount(),
    paid: item.paid(),
    moved: charge.gross() - item.paid(),
    new_total: charge.gross(),
    net: charge.net,
    ieps: charge.ieps,
    iva: charge.iva,
    note,
  }
}

fn rounding_row(invoice: Invoice, difference: Totals) -> Row {
  Row {
    invoice: invoice.id,
    moved: difference.gross(),
    new_total: difference.gross(),
    net: difference.net,
    ieps: difference.ieps,
    iva: difference.iva,
    note: "from rounding tax per invoice",
  }
}

// Names the entry's discounts, and then the row that holds each of its new lines. Those are the
// layout's pieces from `first_piece` on.
fn explain(
  invoice: Invoice,
  entry: Entry,
  layout: Layout,
  first_piece: Int,
  rounding: Rounding,
) -> Text {
  var parts =
    entry.item.shares.map(share => "{share.amount} of {invoice.discounts[share.discount].name}")
  for at, line in entry.lines {
    price = import_file.price_text(line.unit_price, rounding)
    discount = if line.discount == 0 { "" } else { " less {line.discount}" }
    place = layout.places[first_piece + at]
    holds = if layout.rows[place].is_shared() { "is shared and includes" } else { "is" }
    parts.push("new line {place + 1} {holds} {quantity_text(line.quantity)} at {price}{discount}")
  }

  parts.join(", ")
}
