// Which row of the import holds each of an invoice's new lines.
import ./entry { Entry }
import ./items { Item }
import ./new_system { Line }

// One of an item's new lines.
pub data Piece { item: Item, line: Line }

// A row of the import, and the new lines that it holds.
pub data Row { sku: Text, line: Line, pieces: List<Piece> }

// `places` has the index of each piece's row.
pub data Layout { rows: List<Row>, places: List<Size> }

// How much of a product the rows hold, in thousandths.
pub spec fn units(rows: [Row], sku: Text) -> Int {
  rows.sum(row => if row.sku == sku { row.line.quantity.units } else { 0 })
}

pub fn pieces_of(entries: [Entry]) -> List<Piece> {
  entries.flat_map(entry => entry.lines.map(line => Piece { item: entry.item, line }))
}

// Returns the places that give each piece a row of its own.
pub fn apart(pieces: [Piece]) -> List<Size> { List.filled_by(pieces.size, at => at) }

pub fn Layout.of(pieces: [Piece], places: [Size]) -> Layout {
  require places.size == pieces.size

  var rows = List<Row>()
  for at, piece in pieces {
    if places[at] == rows.size {
      rows.push(Row { sku: piece.item.product.sku, line: piece.line, pieces: [piece] })
    } else {
      rows[places[at]].add(piece)
    }
  }

  Layout { rows, places: copy places }
}

fn Row.add(edit self, piece: Piece) {
  require piece.item.product.sku == @sku and piece.line.unit_price == @line.unit_price

  @line.quantity += piece.line.quantity
  @line.discount += piece.line.discount
  @pieces.push(piece)
}

pub fn Row.is_shared(self) -> Bool { @pieces.size > 1 }
