// Lists the ways to price one item in the new system, within the allowed adjustment.
import ./cost { Cost }
import ./items { Item }
import ./money { Money, Quantity, UnitPrice, units_per_centavo }
import ./new_system { Line, Rates, Rounding, Totals }
import ./rules { Allowed, Rules }

// The search moves a line no further than this, even if the rules allow it, since its work grows
// with the square of the distance.
const max_move: Money = 0.50

// The prices on a split line are tried up to this many centavos from the nearest price.
const max_split_change = 5

// A line is divided at one price by taking off at most this many units. The rounding of a 16% or 8%
// tax repeats every 25 centavos, so larger parts would seldom reach a new total.
const max_division = 25

// `charge` is what the new system would charge for an invoice that had only these lines.
pub data Candidate { lines: List<Line>, charge: Totals, cost: Cost }

// What an item's new lines should come close to.
data Target {
  quantity: Quantity,
  rates: Rates,
  paid: Money,
  price: UnitPrice,
  split_prices: List<UnitPrice> = [],
  discounts: List<Money>,  // the item's discount without its tax, rounded each way
  allowed: Allowed,
  rounding: Rounding,
}

// Returns the best candidate for each total that the item can be brought to.
pub fn for_item(item: Item, rules: Rules) -> List<Candidate> {
  target = Target.of(item, rules)
  if target.paid == 0 { return [target.given_away()] }

  // What was paid for may not become free.
  lowest = max(target.paid - target.allowed.line_total, 0.01)
  highest = target.paid + target.allowed.line_total
  var found = List<Candidate>()
  for centavos in lowest.units..=highest.units {
    if target.best_for(Money.units(centavos)) is some(best) { found.push(best) }
  }

  found
}

// Fewer lines are always better, so more are only tried for a total that fewer can't reach.
fn Target.best_for(self, total: Money) -> Candidate? {
  var best: Candidate? = none
  @each_single_line(total, line => @try_lines([line], total, edit best))
  if best is not none { return best }

  @each_split(total, 2, (first, second) => @try_lines([first, second], total, edit best))
  if best is not none { return best }

  // Some ordinary totals need three lines, such as 100 units at 10.00 with 16% IVA.
  @each_split(total, 3, (first, second) => {
    each_division(first, (a, b) => @try_lines([a, b, second], total, edit best))
    each_division(second, (a, b) => @try_lines([first, a, b], total, edit best))
  })

  best
}

fn Target.of(item: Item, rules: Rules) -> Target {
  rates = item.product.rates
  var discounts: List<Money> = [rates.pretax_amount(item.discount(), :floor)]
  discounts.push_unique(rates.pretax_amount(item.discount(), :ceiling))
  var target = Target {
    quantity: item.quantity,
    rates,
    paid: item.paid(),
    price: rates.pretax_price(item.listed, item.quantity, rules.rounding),
    discounts,
    allowed: Allowed { ..rules.allowed, line_total: min(rules.allowed.line_total, max_move) },
    rounding: rules.rounding,
  }

  target.split_prices = target.list_split_prices()
  target
}

fn Target.line(self, quantity: Quantity, unit_price: UnitPrice) -> Line {
  Line { quantity, unit_price, rates: @rates }
}

fn Target.given_away(self) -> Candidate {
  var line = @line(@quantity, @price)
  line.discount = line.amount(@rounding.mode)
  Candidate { lines: [line], charge: Totals {}, cost: Cost {} }
}

// Returns the lowest and highest unit prices that are allowed and that the new system can hold.
fn Target.price_range(self) -> (UnitPrice, UnitPrice) {
  change = @allowed.unit_price - @allowed.unit_price % @rounding.price_step()
  (max(@price - change, 0), @price + change)
}

// Returns the least and the most that this many lines can hold and still come to `total`, or none
// if they can't. Both are before rounding, discount and tax, in a UnitPrice's smallest units.
fn Target.amount_range(self, total: Money, line_count: Int) -> (Int, Int)? {
  (low, high) = try @rates.net_range(total, line_count, @rounding)

  // With two decimals, a line's amount is never rounded.
  slack = if @rounding.price_decimals == 2 { 0 } else { line_count * units_per_centavo / 2 }
  (loss, gain) = @rounding.error_in_half_centavos()
  least = (low + @discounts[0]).units * units_per_centavo - gain * slack
  most = (high + @discounts[@discounts.size - 1]).units * units_per_centavo + loss * slack
  (least, most)
}

// With six decimals, thousands of allowed prices can give the same total. So this works back from
// the total to the nearest of them. A price at the very edge may round the other way, so its
// neighbors are visited too.
fn Target.each_single_line(self, total: Money, visit: fn(Line)) {
  (least, most) = @amount_range(total, 1) else return
  step = @rounding.price_step()
  (cheapest, dearest) = @price_range()
  low = max(step * least.ceil_div(@quantity * step.units), cheapest)
  high = min(step * most.floor_div(@quantity * step.units), dearest)
  if low > high { return }

  nearest = @price.clamp(low, high)
  for price in [nearest, nearest - step, nearest + step] {
    if low <= price <= high { visit(@line(@quantity, price)) }
  }
}

// Each line's tax is rounded by itself, so dividing one can reach a total that it skips.
fn each_division(line: Line, visit: fn(Line, Line)) {
  for count in 1..=min(line.quantity / 2, max_division) {
    visit(Line { ..line, quantity: line.quantity - count }, Line { ..line, quantity: count })
  }
}

// Visits pairs of undiscounted lines that hold the whole quantity, and that might come to `total`
// once they're made into `line_count` lines.
fn Target.each_split(self, total: Money, line_count: Int, visit: fn(Line, Line)) {
  if @quantity < line_count { return }
  (least, most) = @amount_range(total, line_count) else return
  first_centavo = least - least.floor_mod(units_per_centavo)
  for at, price in @split_prices {
    base = price.units * @quantity
    if base > most { return }
    if base >= least { each_division(@line(@quantity, price), visit) }

    // Raise some units to a higher price. Of a large quantity, raise just enough to add each
    // centavo.
    for higher in @split_prices[at + 1..] {
      gap = (higher - price).units
      if base + gap * @quantity <= least { continue }
      first = max((first_centavo - base).ceil_div(gap), 1)
      last = min((most - base).floor_div(gap), @quantity - 1)
      stride = if @quantity <= 2 * max_division { 1 } else { units_per_centavo.ceil_div(gap) }
      for count in first..=last by stride {
        visit(@line(@quantity - count, price), @line(count, higher))
      }
    }
  }
}

// Returns the prices that the parts of a split line may have, in rising order.
fn Target.list_split_prices(self) -> List<UnitPrice> {
  step = @rounding.price_step()
  var prices: List<UnitPrice> = [@price - step, @price + step]
  for centavos in -max_split_change..=max_split_change {
    prices.push_unique(@price + UnitPrice.units(centavos * units_per_centavo))
  }

  (cheapest, dearest) = @price_range()
  prices.filter(price => cheapest <= price <= dearest).sorted()
}

// Tries these lines with each discount, which they share in proportion to their amounts. They're
// kept if they come to `total`, and their prices are nearer than the best so far.
fn Target.try_lines(self, undiscounted: [Line], total: Money, edit best: Candidate?) {
  cost = Cost {
    splits: undiscounted.size - 1,
    moved: (total - @paid).abs(),
    price_change: undiscounted.sum(line => (line.unit_price - @price).abs()),
  }

  if best is some(rival) and rival.cost <= cost { return }

  amounts = undiscounted.map(line => line.amount(@rounding.mode).units)
  for discount in @discounts {
    if discount.units >= amounts.sum() { continue }

    // In a tie, the earlier line gets the odd centavo, so each line has a turn at being first.
    turns = if has_tie(discount, amounts) { amounts.size } else { 1 }
    for first in 0..turns {
      var lines = copy undiscounted
      lines.rotate_left(first)
      if discount > 0 { share_out(discount, edit lines, @rounding.mode) }
      charge = new_system.recalculate(lines, @rounding)
      if charge.gross() == total {
        best = Candidate { lines, charge, cost }
        return
      }
    }
  }
}

// Whether two of the lines would have the same claim to an odd centavo of the discount.
fn has_tie(discount: Money, amounts: [Int]) -> Bool {
  if discount == 0 { return false }
  remainders = amounts.map(amount => i128(discount.units) * amount % amounts.sum())
  remainders.any(remainder => remainder > 0 and remainders.count(other => other == remainder) > 1)
}

fn share_out(discount: Money, edit lines: List<Line>, mode: Round) {
  amounts = lines.map(line => line.amount(mode).units)
  shares = discount.split_by_weights(amounts) else panic("some amount is positive")
  for at, share in shares { lines[at].discount = share }
}
