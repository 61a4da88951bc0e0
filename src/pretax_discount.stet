// Takes the tax out of an item's discount, and shares that among the item's new lines.
import ./items { Item }
import ./money { Money }
import ./new_system { Line, Rounding, Totals }

// It may be rounded either way, so these are at most a centavo apart.
pub data PretaxDiscount { least: Money, most: Money }

pub fn PretaxDiscount.of(item: Item) -> PretaxDiscount {
  rates = item.product.rates
  PretaxDiscount {
    least: rates.pretax_amount(item.discount(), :floor),
    most: rates.pretax_amount(item.discount(), :ceiling),
  }
}

// Shares the discount among the lines by their amounts, in the first way that brings them to
// `total`. Returns them in order of price, with what they're charged, or none if no way does.
pub fn PretaxDiscount.shared_to_reach(
  self,
  total: Money,
  undiscounted: [Line],
  rounding: Rounding,
) -> (List<Line>, Totals)? {
  amounts = undiscounted.map(line => line.amount(rounding.mode).units)
  for centavos in @least.units..=@most.units {
    if centavos >= amounts.sum() { continue }
    discount = Money.units(centavos)

    // In a tie, the earlier line gets the odd centavo, so each line has a turn at being first.
    turns = if has_tie(discount, amounts) { amounts.size } else { 1 }
    for first in 0..turns {
      var lines = copy undiscounted
      lines.rotate_left(first)
      if discount > 0 { share_out(discount, edit lines, rounding.mode) }
      charge = new_system.recalculate(lines, rounding)
      if charge.gross() == total {
        lines.sort_by(line => line.unit_price)
        return (lines, charge)
      }
    }
  }

  none
}

// Whether two of the lines would have the same claim to an odd centavo of the discount.
fn has_tie(discount: Money, amounts: [Int]) -> Bool {
  if discount == 0 { return false }
  remainders = amounts.map(amount => i128(discount.units) * amount % amounts.sum())
  remainders.any(remainder => remainder > 0 and remainders.count(other => other == remainder) > 1)
}

fn share_out(discount: Money, edit lines: List<Line>, mode: Round) {
  amounts = lines.map(line => line.amount(mode).units)
  shares = discount.split_by_weights(amounts) else panic("some amount is positive")
  for at, share in shares { lines[at].discount = share }
}
