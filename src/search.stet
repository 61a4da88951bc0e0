// Chooses new lines for each item, so that together they come to what the customer paid.
import ./candidates { Candidate }
import ./combinations { Choice, Combinations }
import ./items { Item }
import ./new_system { Line }
import ./refusal { Refusal }
import ./rules { Rules }

// Returns the lines for each item, in order.
pub fn find_lines(items: [Item], rules: Rules) -> List<List<Line>> {
  ways = items.map(item => candidates.for_item(item, rules))
  if ways.find_where(found => found.is_empty()) is some(at) {
    fail Refusal.no_price(items[at].old_line, items[at].product.sku, items[at].paid())
  }

  picks = pick_per_line(items, ways) else fail Refusal.no_match(items.sum(item => item.paid()))
  List.filled_by(items.size, at => ways[at][picks[at]].lines)
}

// The invoice's total is the sum of its lines' totals, so their moves have to cancel out.
fn pick_per_line(items: [Item], ways: [List<Candidate>]) -> List<Size>? {
  lists = List.filled_by(items.size, at => {
    paid = items[at].paid()
    ways[at].map(way => Choice { offset: (way.charge.gross() - paid).units, cost: way.cost })
  })

  Combinations.of(lists).picks_for(0)
}
