// Which row of the import holds each of an invoice's new lines.
import ./discounts
import ./entry { Entry }
import ./items { Item }
import ./new_system { Line, Rounding }
import ./old_system { Invoice }

// One of an item's new lines.
pub data Piece { item: Item, line: Line }

// Whether the discount with this index may fall on the piece. None may on a line of 0.00.
pub fn Piece.qualifies(self, invoice: Invoice, index: Size) -> Bool {
  @item.listed > 0 and discounts.qualifies(@item, invoice, invoice.discounts[index])
}

// Returns the indexes of the discounts at the bottom that fell on any of these pieces.
pub fn discounts_on(pieces: [Piece]) -> Set<Size> {
  var indexes = Set<Size>()
  for piece in pieces {
    if piece.line.discount == 0 { continue }
    for share in piece.item.shares { indexes.add(share.discount) }
  }

  indexes
}

// A row of the import, and the new lines that it holds.
pub data Row { sku: Text, line: Line, pieces: List<Piece> }

// `places` has the index of each piece's row.
pub data Layout { rows: List<Row>, places: List<Size> }

// How much of a product the rows hold, in thousandths.
pub spec fn units(rows: [Row], sku: Text) -> Int {
  rows.sum(row => if row.sku == sku { row.line.quantity.units } else { 0 })
}

pub fn pieces_of(entries: [Entry]) -> List<Piece> {
  entries.flat_map(entry => entry.lines.map(line => Piece { item: entry.item, line }))
}

// Returns the places that give each piece a row of its own.
pub fn apart(pieces: [Piece]) -> List<Size> { List.filled_by(pieces.size, at => at) }

pub fn Layout.of(pieces: [Piece], places: [Size]) -> Layout {
  require places.size == pieces.size

  var rows = List<Row>()
  for at, piece in pieces {
    if places[at] == rows.size {
      rows.push(Row { sku: piece.item.product.sku, line: piece.line, pieces: [piece] })
    } else {
      rows[places[at]].add(piece)
    }
  }

  Layout { rows, places: copy places }
}

fn Row.add(edit self, piece: Piece) {
  require piece.item.product.sku == @sku and piece.line.unit_price == @line.unit_price

  @line.quantity += piece.line.quantity
  @line.discount += piece.line.discount
  @pieces.push(piece)
}

pub fn Row.is_shared(self) -> Bool { @pieces.size > 1 }

// Whether the new system charges the same net amount, IEPS and IVA for the row as for its pieces.
fn Row.keeps_charge(self, rounding: Rounding) -> Bool {
  new_system.recalculate([@line], rounding)
    == new_system.recalculate(@pieces.map(piece => piece.line), rounding)
}

// A free case stays on a row that costs nothing, and unless its price is nothing, has only free
// cases beside it. Any other row with a discount holds only goods that qualified for all of it.
fn Row.keeps_discounts(self, invoice: Invoice, mode: Round) -> Bool {
  if @pieces.any(piece => piece.item.is_free_case()) {
    return @line.net(mode) == 0
      and (@line.unit_price == 0 or @pieces.all(piece => piece.item.is_free_case()))
  }

  if @line.discount == 0 { return true }
  given = discounts_on(@pieces)
  not given.is_empty() and @pieces.all(piece => given.all(index => piece.qualifies(invoice, index)))
}

pub fn Row.is_faithful(self, invoice: Invoice, rounding: Rounding) -> Bool {
  @keeps_charge(rounding)
    and 0 <= @line.discount <= @line.amount(rounding.mode)
    and @keeps_discounts(invoice, rounding.mode)
    and @pieces.all(piece => piece.item.product.permits(@line.quantity))
}
