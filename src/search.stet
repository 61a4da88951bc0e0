// Chooses new lines for each item, so that together they come to what the customer paid.
import ./candidates { Candidate }
import ./combinations { Choice, Combinations }
import ./items { Item }
import ./money { Money }
import ./new_system { Line, Rates }
import ./refusal { Refusal }
import ./rules { Rules }

// Returns the lines for each item, in order.
pub fn find_lines(items: [Item], rules: Rules) -> List<List<Line>> {
  claim succeeds or fails :no_price(..) or fails :not_at_nothing(..) or fails :no_match(_)

  ways = items.map(item => candidates.for_item(item, rules))
  if ways.find_where(found => found.is_empty()) is some(at) {
    item = items[at]
    if item.is_zero_line() { fail Refusal.not_at_nothing(item.old_line, item.product.sku) }
    fail Refusal.no_price(item.old_line, item.product.sku, item.paid(), candidates.reach(rules))
  }

  found = match rules.rounding.tax {
    :per_line => pick_per_line(items, ways)
    :per_invoice => pick_per_invoice(items, ways, rules.rounding.mode)
  }

  picks = found else fail Refusal.no_match(items.sum(item => item.paid()))
  List.filled_by(items.size, at => ways[at][picks[at]].lines)
}

// The invoice's total is the sum of its lines' totals, so their moves have to cancel out.
fn pick_per_line(items: [Item], ways: [List<Candidate>]) -> List<Size>? {
  claim if combinations.is_possible(moves(items, ways), 0) { result is not none }

  Combinations.of(moves(items, ways)).picks_for(0)
}

fn moves(items: [Item], ways: [List<Candidate>]) -> List<List<Choice>> {
  List.filled_by(items.size, at => {
    paid = items[at].paid()
    ways[at].map(way => Choice { offset: (way.charge.gross() - paid).units, cost: way.cost })
  })
}

// The items that are taxed together, and the net amounts that they can add up to. Each of `nets` is
// an offset from what was paid without its tax, and `totals` has the same with tax.
data Pool {
  members: List<Size>,
  combinations: Combinations,
  nets: List<Choice>,
  totals: List<Choice>,
}

// Chooses a total for each pool, and then the candidates that make up that total.
fn pick_per_invoice(items: [Item], ways: [List<Candidate>], mode: Round) -> List<Size>? {
  var by_rates = Map<Rates, List<Size>>()
  for at, item in items { by_rates.get_or_insert(item.product.rates, []).push(at) }
  pools = by_rates.map((rates, members) => Pool.of(members, rates, items, ways, mode))
  pool_picks = try Combinations.of(pools.map(pool => pool.totals)).picks_for(0)

  var picks = List<Size>.filled(items.size, 0)
  for at, pool in pools {
    member_picks = pool.combinations.picks_for(pool.nets[pool_picks[at]].offset)
      else panic("each of a pool's nets can be reached")
    for place, member in pool.members { picks[member] = member_picks[place] }
  }

  picks
}

fn Pool.of(
  members: [Size],
  rates: Rates,
  items: [Item],
  ways: [List<Candidate>],
  mode: Round,
) -> Pool {
  var lists = List<List<Choice>>(), paid: Money = 0, net: Money = 0
  for member in members {
    // Each aim comes from the running total, so that rounding doesn't build up on a long invoice.
    paid += items[member].paid()
    aim = rates.pretax_amount(paid, :half_up) - net
    net += aim
    lists.push(ways[member].map(way => Choice {
      offset: (way.charge.net - aim).units,
      cost: way.cost,
    }))
  }

  combinations = Combinations.of(lists)
  nets = combinations.sums()
  totals = nets.map(choice => {
    gross = rates.charge(net + Money.units(choice.offset), mode).gross()
    Choice { offset: (gross - paid).units, cost: choice.cost }
  })

  Pool { members, combinations, nets, totals }
}
