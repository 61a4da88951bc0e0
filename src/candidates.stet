// Lists the ways to price one item in the new system, within the allowed adjustment.
import ./cost { Cost }
import ./items { Item }
import ./money {
  Amount, Measure, Money, Quantity, UnitPrice, billionths_per_centavo, ceil_div, exact_amount,
  is_whole, units_per_centavo,
}
import ./new_system { Line, Totals }
import ./rules { Rules }
import ./unit_prices { Prices }

// The search moves a line no further than this, even if the rules allow it, since its work grows
// with the square of the distance.
const max_move: Money = 0.50

// A small part of a split line has at most this many whole units. The rounding of a 16% or 8% tax
// repeats every 25 centavos, so larger parts would seldom reach a new total.
const max_small_part = 25

// A small part is tried at its nearest price, and at this many amounts on each side of that.
const max_other_amounts = 10

// Three lines take pairs of small parts, and a total that's out of reach tries every pair. So only
// this many are paired, which is all of them with two decimals and the example's limits. As many
// again may hold a weighed line's fraction.
const max_paired_parts = 125

// Two large parts are tried at prices up to this many centavos from the nearest price.
const max_split_change = 5

// `charge` is what the new system would charge for an invoice that had only these lines.
pub data Candidate { lines: List<Line>, charge: Totals, cost: Cost }

// What an item's new lines should come close to.
data Target {
  quantity: Quantity,
  paid: Money,
  prices: Prices,
  small_parts: List<Line> = [],
  paired_parts: List<Line> = [],
  split_prices: List<UnitPrice> = [],
  discounts: List<Money>,  // the item's discount without its tax, rounded each way
}

// The search for one total. `chosen` has the undiscounted lines that are being tried so far.
data Attempt { total: Money, chosen: List<Line> = [], best: Candidate? = none }

// The lines that are still to be chosen. Their amounts have to add up to between `least` and
// `most`.
data Rest { line_count: Int, quantity: Quantity, least: Money, most: Money }

// Returns how far the search will move a line's total.
pub fn reach(rules: Rules) -> Amount { min(rules.allowed.line_total, max_move) }

// Returns the best candidate for each total that the item can be brought to.
pub fn for_item(item: Item, rules: Rules) -> List<Candidate> {
  prices = Prices.of(item, rules)
  match item.kind() {
    :marked_free | :used_up => [discounted_in_full(item.quantity, prices)]
    :zero_line => if priced_at_nothing(item.quantity, prices) is some(only) { [only] } else { [] }
    :paid_for => Target.of(item, prices).best_for_each_total(reach(rules))
  }
}

fn discounted_in_full(quantity: Quantity, prices: Prices) -> Candidate {
  var line = prices.line(quantity, prices.nearest)
  line.discount = line.amount(prices.rounding.mode)
  Candidate { lines: [line], charge: Totals {}, cost: Cost {} }
}

// A line of 0.00 gets no discount, so its price alone has to leave it at nothing.
fn priced_at_nothing(quantity: Quantity, prices: Prices) -> Candidate? {
  line = try prices.line_for(quantity, 0)
  Candidate { lines: [line], charge: Totals {}, cost: Cost { price_change: prices.change(line) } }
}

fn Target.best_for_each_total(self, most_moved: Money) -> List<Candidate> {
  // What was paid for may not become free.
  lowest = max(@paid - most_moved, 0.01)
  highest = @paid + most_moved
  var found = List<Candidate>()
  for centavos in lowest.units..=highest.units {
    if @best_for(Money.units(centavos)) is some(best) { found.push(best) }
  }

  found
}

// Fewer lines are always better, so more are only tried for a total that fewer can't reach. Some
// ordinary totals need three, such as 100 units at 10.00 with 16% IVA.
fn Target.best_for(self, total: Money) -> Candidate? {
  var attempt = Attempt { total }
  for line_count in 1..=@quantity.to_int(:down).clamp(1, 3) {
    (low, high) = @prices.rates.net_range(total, line_count, @prices.rounding) else continue
    least = low + @discounts[0]
    most = high + @discounts[@discounts.size - 1]
    parts = if line_count == 3 { @paired_parts } else { @small_parts }
    @complete(edit attempt, Rest { line_count, quantity: @quantity, least, most }, parts)
    if attempt.best is not none { break }
  }

  attempt.best
}

fn Target.of(item: Item, prices: Prices) -> Target {
  rates = item.product.rates
  var discounts: List<Money> = [rates.pretax_amount(item.discount(), :floor)]
  discounts.push_unique(rates.pretax_amount(item.discount(), :ceiling))
  var target = Target { quantity: item.quantity, paid: item.paid(), prices, discounts }
  target.small_parts = target.list_small_parts()
  target.paired_parts = target.list_paired_parts()
  target.split_prices = target.list_split_prices()
  target
}

// Returns none if the part wouldn't leave a unit for each of the other lines, or if it has the
// fraction and an earlier part took that.
fn Rest.without(self, part: Line, mode: Round) -> Rest? {
  line_count = @line_count - 1
  quantity = @quantity - part.quantity
  if quantity < Measure(line_count) or part.quantity % 1 > @quantity % 1 { return none }

  amount = part.amount(mode)
  Rest { line_count, quantity, least: @least - amount, most: @most - amount }
}

// Tries the ways to choose the rest of the lines. Each is one of `small_parts`, apart from the last
// one or two, which are worked back from the amount that's left.
fn Target.complete(self, edit attempt: Attempt, rest: Rest, small_parts: [Line]) {
  // Some price has to change by at least this much.
  (least, most) = @prices.unrounded(rest.quantity, rest.least, rest.most, rest.line_count)
  at_nearest = exact_amount(@prices.nearest, rest.quantity)
  shortfall = max(max(least - at_nearest, at_nearest - most), 0)
  needed = UnitPrice.units(Int(shortfall / rest.quantity.units))
  so_far = attempt.chosen.sum(line => @prices.change(line))
  if needed > @prices.leeway or not attempt.would_gain(so_far + needed) { return }

  if rest.line_count == 1 {
    for centavos in rest.least.units..=rest.most.units {
      if @prices.line_for(rest.quantity, Money.units(centavos)) is some(last) {
        @try_lines(edit attempt, [last])
      }
    }

    return
  }

  if rest.line_count == 2 {
    @each_split(rest, (first, second) => @try_lines(edit attempt, [first, second]))
  }

  for at, part in small_parts {
    if not attempt.would_gain(so_far + @prices.change(part)) { break }
    after = rest.without(part, @prices.rounding.mode) else continue
    attempt.chosen.push(part)
    @complete(edit attempt, after, small_parts[at..])
    _ = attempt.chosen.pop()
  }
}

// Whether lines whose prices change by this much would be better than the best so far.
fn Attempt.would_gain(self, price_change: UnitPrice) -> Bool {
  rival = @best else return true
  price_change < rival.cost.price_change
}

// Returns the sizes that a small part may have, in rising order. None is over half of the line.
fn Target.small_quantities(self) -> List<Quantity> {
  var quantities = List<Quantity>()
  for count in 1..=min(@quantity.to_int(:down) / 2, max_small_part) {
    each_fraction(@quantity, fraction => {
      quantity = Measure(count) + fraction
      if 2 * quantity <= @quantity { quantities.push(quantity) }
    })
  }

  quantities
}

// Visits what a part may have beyond its whole units: none of the line's fraction, or all of it.
fn each_fraction(quantity: Quantity, visit: fn(Measure)) {
  visit(0)
  if not is_whole(quantity) { visit(quantity % 1) }
}

// Returns the small parts that may be split off, with those at the nearest prices first.
fn Target.list_small_parts(self) -> List<Line> {
  step = @prices.rounding.price_step()
  (cheapest, dearest) = @prices.range()
  var parts = List<Line>()
  for quantity in @small_quantities() {
    at_nearest = @prices.line(quantity, @prices.nearest).amount(@prices.rounding.mode)
    for distance in -max_other_amounts..=max_other_amounts {
      // Step by prices or by centavos, whichever changes the amount more.
      if exact_amount(step, quantity) >= billionths_per_centavo {
        price = @prices.nearest + step * distance
        if cheapest <= price <= dearest { parts.push(@prices.line(quantity, price)) }
      } else if @prices.line_for(quantity, at_nearest + Money.units(distance)) is some(part) {
        parts.push(part)
      }
    }
  }

  parts.sort_by_int(part => @prices.change(part).units)
  parts
}

// Returns the small parts whose amounts change the least, with those at the nearest prices first.
fn Target.list_paired_parts(self) -> List<Line> {
  var parts = List<Line>()
  each_fraction(@quantity, fraction => {
    var alike = @small_parts.filter(part => part.quantity % 1 == fraction)
    alike.sort_by_int(part => @prices.change(part).units * part.quantity.units)
    parts.extend(alike.first_items(max_paired_parts))
  })

  parts.sort_by_int(part => @prices.change(part).units)
  parts
}

// Visits pairs of lines of any size, at two of `split_prices`, that might make up the rest.
fn Target.each_split(self, rest: Rest, visit: fn(Line, Line)) {
  (least, most) = @prices.unrounded(rest.quantity, rest.least, rest.most, rest.line_count)
  for at, price in @split_prices {
    if exact_amount(price, rest.quantity) > most { return }

    // Raise some units to a higher price, enough at a time to add a twentieth of a centavo. After
    // a whole centavo, the parts would tend to round just as they did before.
    for higher in @split_prices[at + 1..] {
      if exact_amount(higher, rest.quantity) <= least { continue }
      gap = Int(exact_amount(higher - price, 1))
      each_fraction(rest.quantity, fraction => {
        base = exact_amount(price, rest.quantity - fraction) + exact_amount(higher, fraction)
        first = Int(max(ceil_div(least - base, gap), 1))
        last = Int(min((most - base).floor_div(gap), rest.quantity.to_int(:down) - 1))
        for count in first..=last by max(billionths_per_centavo / (20 * gap), 1) {
          raised = Measure(count) + fraction
          visit(@prices.line(rest.quantity - raised, price), @prices.line(raised, higher))
        }
      })
    }
  }
}

// Returns the prices that two large parts may have, in rising order.
fn Target.list_split_prices(self) -> List<UnitPrice> {
  step = @prices.rounding.price_step()
  var prices: List<UnitPrice> = [@prices.nearest - step, @prices.nearest + step]
  for centavos in -max_split_change..=max_split_change {
    prices.push(@prices.nearest + UnitPrice.units(centavos * units_per_centavo))
  }

  (cheapest, dearest) = @prices.range()
  var allowed = prices.map(price => price.clamp(cheapest, dearest)).sorted()
  allowed.dedup()
  allowed
}

// Tries these lines and the chosen ones with each discount, which they share by their amounts.
// They're kept if they come to the total, and their prices are nearer than the best so far.
fn Target.try_lines(self, edit attempt: Attempt, last: [Line]) {
  price_change =
    last.sum(line => @prices.change(line)) + attempt.chosen.sum(line => @prices.change(line))
  if not attempt.would_gain(price_change) { return }

  undiscounted = last + attempt.chosen
  cost = Cost { splits: undiscounted.size - 1, moved: (attempt.total - @paid).abs(), price_change }
  amounts = undiscounted.map(line => line.amount(@prices.rounding.mode).units)
  for discount in @discounts {
    if discount.units >= amounts.sum() { continue }

    // In a tie, the earlier line gets the odd centavo, so each line has a turn at being first.
    turns = if has_tie(discount, amounts) { amounts.size } else { 1 }
    for first in 0..turns {
      var lines = copy undiscounted
      lines.rotate_left(first)
      if discount > 0 { share_out(discount, edit lines, @prices.rounding.mode) }
      charge = new_system.recalculate(lines, @prices.rounding)
      if charge.gross() == attempt.total {
        lines.sort_by(line => line.unit_price)
        attempt.best = Candidate { lines, charge, cost }
        return
      }
    }
  }
}

// Whether two of the lines would have the same claim to an odd centavo of the discount.
fn has_tie(discount: Money, amounts: [Int]) -> Bool {
  if discount == 0 { return false }
  remainders = amounts.map(amount => i128(discount.units) * amount % amounts.sum())
  remainders.any(remainder => remainder > 0 and remainders.count(other => other == remainder) > 1)
}

fn share_out(discount: Money, edit lines: List<Line>, mode: Round) {
  amounts = lines.map(line => line.amount(mode).units)
  shares = discount.split_by_weights(amounts) else panic("some amount is positive")
  for at, share in shares { lines[at].discount = share }
}
