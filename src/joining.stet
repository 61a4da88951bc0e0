// Chooses which of an invoice's new lines share a row. The checks in layout.stet judge the answer.
import ./layout { Piece }
import ./money { Quantity }
import ./new_system { Line, Rounding }
import ./old_system { Invoice }

// What a discount at the bottom is to a row: some of its goods may not have it, they all may but
// none do, or some do.
type Standing = barred | allowed | given

// All that decides whether a row can be joined to another like it. It has a standing for each of
// the invoice's discounts.
data Draft { line: Line, standings: List<Standing> }

// The indexes of the pieces on one row.
type Members = List<Size>

// Returns the index of each piece's row. A row stands where its first piece stood.
pub fn places(pieces: [Piece], invoice: Invoice, rounding: Rounding) -> List<Size> {
  var first_on_row = layout.apart(pieces)
  for _, alike in layout.apart(pieces).group_by(at => likeness(pieces[at])) {
    drafts = alike.map(at => Draft.of(pieces[at], invoice))
    for members in join_where_possible(drafts, rounding) {
      first = members.min() else panic("a row has a piece")
      for member in members { first_on_row[alike[member]] = alike[first] }
    }
  }

  var found = List<Size>(), row_count = 0
  for at, first in first_on_row {
    found.push(if first == at { row_count } else { found[first] })
    if first == at { row_count += 1 }
  }

  found
}

// Free cases are kept to themselves, except at a price of nothing.
fn likeness(piece: Piece) -> (Text, money.UnitPrice, Bool) {
  price = piece.line.unit_price
  (piece.item.product.sku, price, piece.item.is_free_case() and price > 0)
}

fn Draft.of(piece: Piece, invoice: Invoice) -> Draft {
  // Free cases are discounted in full, whatever they qualified for.
  var standings = List.filled(invoice.discounts.size, Standing.allowed)
  if piece.item.is_free_case() { return Draft { line: piece.line, standings } }

  for index in 0..standings.size {
    if not piece.qualifies(invoice, index) { standings[index] = :barred }
  }

  for index in layout.discounts_on([piece]) { standings[index] = :given }
  Draft { line: piece.line, standings }
}

// Makes one row of them all, or else joins rows in pairs until no two can be joined.
fn join_where_possible(drafts: [Draft], rounding: Rounding) -> List<Members> {
  if drafts[0].joined(drafts[1..], rounding) is not none {
    return [List.filled_by(drafts.size, at => at)]
  }

  // Equal rows are kept together, so that a line that's repeated is only compared once.
  var rows = Map<Draft, List<Members>>()
  for at, draft in drafts {
    var row = draft, members: Members = [at]
    while row.partner_in(rows, rounding) is some((partner, both)) {
      var earlier = rows[partner].pop() else panic("no list of rows is left empty")
      if rows[partner].is_empty() { _ = rows.swap_remove(partner) }
      earlier.append(members)
      members = earlier
      row = both
    }

    rows.get_or_insert(row, []).push(members)
  }

  rows.values().join([])
}

// Returns a row that this one can be joined to, and what the two make together.
fn Draft.partner_in(self, rows: Map<Draft, List<Members>>, rounding: Rounding) -> (Draft, Draft)? {
  this_row = [self]
  for other, _ in rows {
    if other.joined(this_row, rounding) is some(both) { return (other, both) }
  }

  none
}

// Returns none if the row would be too large, its amount or a tax would round to another centavo,
// or it would have a discount that some of its goods may not.
fn Draft.joined(self, others: [Draft], rounding: Rounding) -> Draft? {
  var line = @line, lines: List<Line> = [@line]
  for other in others {
    line.quantity = try Quantity.of(line.quantity + other.line.quantity)
    line.discount += other.line.discount
    lines.push(other.line)
  }

  if new_system.recalculate([line], rounding) != new_system.recalculate(lines, rounding) {
    return none
  }

  var standings = @standings
  for other in others {
    for index, theirs in other.standings {
      if standings[index] is :allowed { standings[index] = theirs }
      if theirs is not :allowed and theirs != standings[index] { return none }
    }
  }

  Draft { line, standings }
}
