// Searches for the ways to price one item in the new system, within the allowed adjustment.
import ./cost { Cost }
import ./items { Item }
import ./money { Amount, Measure, Money, Quantity, UnitPrice, exact_amount }
import ./new_system { Line, Totals }
import ./pretax_discount { PretaxDiscount }
import ./rules { Rules }
import ./splits { Splits, most_parts }
import ./unit_prices { Prices }

// The search moves a line no further than this, even if the rules allow it, since its work grows
// with the square of the distance.
const max_move: Money = 0.50

// `charge` is what the new system would charge for an invoice that had only these lines.
pub data Candidate { lines: List<Line>, charge: Totals, cost: Cost }

// What a paid item's new lines should come close to, and what they may be made of.
data Target {
  quantity: Quantity,
  paid: Money,
  prices: Prices,
  splits: Splits,
  discount: PretaxDiscount,
}

// The search for one total. `chosen` has the undiscounted lines that are being tried so far.
data Attempt { total: Money, chosen: List<Line> = [], best: Candidate? = none }

// The lines that are still to be chosen. Their amounts have to add up to between `least` and
// `most`.
data Rest { line_count: Int, quantity: Quantity, least: Money, most: Money }

// Returns how far the search will move a line's total.
pub fn reach(rules: Rules) -> Amount { min(rules.allowed.line_total, max_move) }

// Returns the best candidate for each total that the item can be brought to.
pub fn for_item(item: Item, rules: Rules) -> List<Candidate> {
  prices = Prices.of(item, rules)
  match item.kind() {
    :marked_free | :used_up => [discounted_in_full(item.quantity, prices)]
    :zero_line => if priced_at_nothing(item.quantity, prices) is some(only) { [only] } else { [] }
    :paid_for => Target.of(item, prices).best_for_each_total(reach(rules))
  }
}

fn discounted_in_full(quantity: Quantity, prices: Prices) -> Candidate {
  var line = prices.line(quantity, prices.nearest)
  line.discount = line.amount(prices.rounding.mode)
  Candidate { lines: [line], charge: Totals {}, cost: Cost {} }
}

// A line of 0.00 gets no discount, so its price alone has to leave it at nothing.
fn priced_at_nothing(quantity: Quantity, prices: Prices) -> Candidate? {
  line = try prices.line_for(quantity, 0)
  Candidate { lines: [line], charge: Totals {}, cost: Cost { price_change: prices.change(line) } }
}

fn Target.of(item: Item, prices: Prices) -> Target {
  Target {
    quantity: item.quantity,
    paid: item.paid(),
    prices,
    splits: Splits.of(item.quantity, prices),
    discount: PretaxDiscount.of(item),
  }
}

fn Target.best_for_each_total(self, most_moved: Money) -> List<Candidate> {
  // What was paid for may not become free.
  lowest = max(@paid - most_moved, 0.01)
  highest = @paid + most_moved
  var found = List<Candidate>()
  for centavos in lowest.units..=highest.units {
    if @best_for(Money.units(centavos)) is some(best) { found.push(best) }
  }

  found
}

// Fewer lines are always better, so more are only tried for a total that fewer can't reach.
fn Target.best_for(self, total: Money) -> Candidate? {
  var attempt = Attempt { total }
  for line_count in 1..=most_parts(@quantity) {
    (low, high) = @prices.rates.net_range(total, line_count, @prices.rounding) else continue
    least = low + @discount.least
    most = high + @discount.most
    parts = @splits.small_parts_for(line_count)
    @complete(edit attempt, Rest { line_count, quantity: @quantity, least, most }, parts)
    if attempt.best is not none { break }
  }

  attempt.best
}

// Tries the ways to choose the rest of the lines. Each is one of `small_parts`, apart from the last
// one or two, which are worked back from the amount that's left.
fn Target.complete(self, edit attempt: Attempt, rest: Rest, small_parts: [Line]) {
  // Some price has to change by at least this much.
  (least, most) = @prices.unrounded(rest.quantity, rest.least, rest.most, rest.line_count)
  at_nearest = exact_amount(@prices.nearest, rest.quantity)
  shortfall = max(max(least - at_nearest, at_nearest - most), 0)
  needed = UnitPrice.units(Int(shortfall / rest.quantity.units))
  so_far = attempt.chosen.sum(line => @prices.change(line))
  if needed > @prices.leeway or not attempt.would_gain(so_far + needed) { return }

  if rest.line_count == 1 {
    for centavos in rest.least.units..=rest.most.units {
      if @prices.line_for(rest.quantity, Money.units(centavos)) is some(last) {
        @try_lines(edit attempt, [last])
      }
    }

    return
  }

  if rest.line_count == 2 {
    @splits.each_large_pair(rest.quantity, least, most, @prices, (first, second) => {
      @try_lines(edit attempt, [first, second])
    })
  }

  for at, part in small_parts {
    if not attempt.would_gain(so_far + @prices.change(part)) { break }
    after = rest.without(part, @prices.rounding.mode) else continue
    attempt.chosen.push(part)
    @complete(edit attempt, after, small_parts[at..])
    _ = attempt.chosen.pop()
  }
}

// Returns none if the part wouldn't leave a unit for each of the other lines, or if it has the
// fraction and an earlier part took that.
fn Rest.without(self, part: Line, mode: Round) -> Rest? {
  line_count = @line_count - 1
  quantity = @quantity - part.quantity
  if quantity < Measure(line_count) or part.quantity % 1 > @quantity % 1 { return none }

  amount = part.amount(mode)
  Rest { line_count, quantity, least: @least - amount, most: @most - amount }
}

// Whether lines whose prices change by this much would be better than the best so far.
fn Attempt.would_gain(self, price_change: UnitPrice) -> Bool {
  rival = @best else return true
  price_change < rival.cost.price_change
}

// Keeps these lines and the chosen ones if they come to the total once they're discounted, and
// their prices are nearer than the best so far.
fn Target.try_lines(self, edit attempt: Attempt, last: [Line]) {
  price_change =
    last.sum(line => @prices.change(line)) + attempt.chosen.sum(line => @prices.change(line))
  if not attempt.would_gain(price_change) { return }

  (lines, charge) =
    @discount.shared_to_reach(attempt.total, last + attempt.chosen, @prices.rounding) else return
  cost = Cost { splits: lines.size - 1, moved: (attempt.total - @paid).abs(), price_change }
  attempt.best = Candidate { lines, charge, cost }
}
