// Which row of the import holds each of an invoice's new lines.
import ./discounts
import ./entry { Entry, new_units }
import ./formulas
import ./items { Item }
import ./new_system { Line, Rounding }
import ./old_system { Invoice }

// One of an item's new lines.
pub data Piece { item: Item, line: Line }

// Whether the discount with this index may fall on the piece.
pub fn Piece.qualifies(self, invoice: Invoice, index: Size) -> Bool {
  discounts.qualifies(@item, invoice, invoice.discounts[index])
}

// Whether it's marked free, or else is over 0.00, and has a share of a discount or qualifies for
// one.
pub spec fn Piece.may_have_discount(self, invoice: Invoice) -> Bool {
  if @item.is_free { return true }
  @item.listed > 0
    and (not @item.shares.is_empty() or any index in 0..invoice.discounts.size {
      not discounts.is_excluded(@item, invoice, index)
    })
}

// Returns the indexes of the discounts at the bottom that fell on any of these pieces.
pub fn discounts_on(pieces: [Piece]) -> Set<Size> {
  claim every piece in pieces {
    every share in piece.item.shares { piece.line.discount == 0 or result.has(share.discount) }
  }

  var indexes = Set<Size>()
  for piece in pieces {
    if piece.line.discount == 0 { continue }
    for share in piece.item.shares { indexes.add(share.discount) }
  }

  indexes
}

// A row of the import, and the new lines that it holds.
pub data Row { sku: Text, line: Line, pieces: List<Piece> }

// `places` has the index of each piece's row.
pub data Layout { rows: List<Row>, places: List<Size> }

// How much of a product the rows hold, in thousandths.
pub spec fn units(rows: [Row], sku: Text) -> Int {
  rows.sum(row => if row.sku == sku { row.line.quantity.units } else { 0 })
}

spec fn piece_units(pieces: [Piece], sku: Text) -> Int {
  pieces.sum(piece => if piece.item.product.sku == sku { piece.line.quantity.units } else { 0 })
}

// Whether the row is its pieces added up, and they're all of its product and its price.
pub spec fn Row.adds_up(self) -> Bool {
  @pieces.first() is some(first)
    and @line.rates == first.line.rates
    and @line.quantity.units == @pieces.sum(piece => piece.line.quantity.units)
    and @line.discount.units == @pieces.sum(piece => piece.line.discount.units)
    and every piece in @pieces {
      piece.item.product.sku == @sku and piece.line.unit_price == @line.unit_price
    }
}

// The pieces that have this place, in order.
spec fn placed_at(place: Int, pieces: [Piece], places: [Size]) -> [Piece] {
  last = pieces.last() else return []
  earlier = placed_at(place, pieces[..pieces.size - 1], places)
  if places.get(pieces.size - 1) == place { earlier + [last] } else { earlier }
}

pub fn pieces_of(entries: [Entry]) -> List<Piece> {
  claim result.map(piece => piece.line) == entries.flat_map(entry => entry.lines)
  claim every sku: Text { piece_units(result, sku) == new_units(entries, sku) }
  claim every piece in result {
    any entry in entries { piece.item == entry.item and entry.lines.has(piece.line) }
  }

  entries.flat_map(entry => entry.lines.map(line => Piece { item: entry.item, line }))
}

// Returns the places that give each piece a row of its own.
pub fn apart(pieces: [Piece]) -> List<Size> { List.filled_by(pieces.size, at => at) }

pub fn Layout.of(pieces: [Piece], places: [Size]) -> Layout {
  require places.size == pieces.size

  // Each piece is on just the row that its place names, and a row is its pieces added up.
  claim result.places == places and every place in places { place < result.rows.size }
  claim every at, row in result.rows { row.pieces == placed_at(at, pieces, places) }
  claim every row in result.rows { row.adds_up() and pieces.has(row.pieces[0]) }
  claim every sku: Text { units(result.rows, sku) == piece_units(pieces, sku) }

  // A row stands where its first piece stood.
  claim every at, place in places { place == 0 or places[..at].has(place - 1) }

  // Pieces that are kept apart are imported as they are.
  claim if (every at, place in places { place == at }) {
    result.rows.map(row => row.line) == pieces.map(piece => piece.line)
  }

  var rows = List<Row>()
  for at, piece in pieces {
    invariant every place: Int {
      placed_at(place, pieces[..at], places)
        == if rows.get(place) is some(row) { row.pieces } else { [] }
    }

    invariant every sku: Text { units(rows, sku) == piece_units(pieces[..at], sku) }
    invariant every place in 0..rows.size { places[..at].has(place) }

    if places[at] == rows.size {
      rows.push(Row { sku: piece.item.product.sku, line: piece.line, pieces: [piece] })
    } else {
      rows[places[at]].add(piece)
    }
  }

  Layout { rows, places: copy places }
}

fn Row.add(edit self, piece: Piece) {
  require piece.item.product.sku == @sku and piece.line.unit_price == @line.unit_price

  @line.quantity += piece.line.quantity
  @line.discount += piece.line.discount
  @pieces.push(piece)
}

pub fn Row.is_shared(self) -> Bool { @pieces.size > 1 }

// Whether the new system charges the same net amount, IEPS and IVA for the row as for its pieces.
fn Row.keeps_charge(self, rounding: Rounding) -> Bool {
  new_system.recalculate([@line], rounding)
    == new_system.recalculate(@pieces.map(piece => piece.line), rounding)
}

// A free case stays on a row that costs nothing, and unless its price is nothing, has only free
// cases beside it. Any other row with a discount holds only goods that qualified for all of it.
fn Row.keeps_discounts(self, invoice: Invoice, mode: Round) -> Bool {
  claim if result and @pieces.any(piece => piece.item.is_free) { formulas.net(@line, mode) == 0 }
  claim if result and @line.discount != 0 {
    every piece in @pieces { piece.may_have_discount(invoice) }
  }

  claim if result and @line.discount != 0 and not @pieces.any(piece => piece.item.is_free_case()) {
    every giver in @pieces {
      every share in giver.item.shares {
        giver.line.discount == 0 or every piece in @pieces {
          piece.item.listed > 0 and not discounts.is_excluded(piece.item, invoice, share.discount)
        }
      }
    }
  }

  if @pieces.any(piece => piece.item.is_free_case()) {
    return @line.net(mode) == 0
      and (@line.unit_price == 0 or @pieces.all(piece => piece.item.is_free_case()))
  }

  if @line.discount == 0 { return true }
  given = discounts_on(@pieces)
  not given.is_empty() and @pieces.all(piece => given.all(index => piece.qualifies(invoice, index)))
}

pub fn Row.is_faithful(self, invoice: Invoice, rounding: Rounding) -> Bool {
  @keeps_charge(rounding)
    and 0 <= @line.discount <= @line.amount(rounding.mode)
    and @keeps_discounts(invoice, rounding.mode)
    and @pieces.all(piece => piece.item.product.permits(@line.quantity))
}
