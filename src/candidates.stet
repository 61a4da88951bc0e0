// Lists the ways to price one item in the new system, within the allowed adjustment.
import ./cost { Cost }
import ./items { Item }
import ./money { Money, Quantity, UnitPrice, units_per_centavo }
import ./new_system { Line, Rates, Rounding, Totals }
import ./rules { Allowed, Rules }

// The search moves a line no further than this, even if the rules allow it, since its work grows
// with the square of the distance.
const max_move: Money = 0.50

// The prices on a split line are tried up to this many centavos from the nearest price.
const max_split_change = 5

// A line is divided at one price by taking off at most this many units. The rounding of a 16% or 8%
// tax repeats every 25 centavos, so larger parts would seldom reach a new total.
const max_division = 25

// `charge` is what the new system would charge for an invoice that had only these lines.
pub data Candidate { lines: List<Line>, charge: Totals, cost: Cost }

// What an item's new lines should come close to.
data Target {
  quantity: Quantity,
  rates: Rates,
  paid: Money,
  price: UnitPrice,
  discounts: List<Money>,  // the item's discount without its tax, rounded each way
  allowed: Allowed,
  rounding: Rounding,
}

// The best candidate that has been found for each tax-inclusive total.
type Found = Map<Money, Candidate>

// Returns one candidate for each total that the item can be brought to.
pub fn for_item(item: Item, rules: Rules) -> List<Candidate> {
  target = Target.of(item, rules)
  if target.paid == 0 { return [target.given_away()] }

  var found: Found = Map()
  target.try_single_lines(edit found)
  target.each_split((first, second) => target.try_lines([first, second], edit found))
  if not found.has(target.paid) { target.try_three_lines(edit found) }
  found.values()
}

fn Target.of(item: Item, rules: Rules) -> Target {
  rates = item.product.rates
  var discounts: List<Money> = [rates.pretax_amount(item.discount(), :floor)]
  discounts.push_unique(rates.pretax_amount(item.discount(), :ceiling))
  Target {
    quantity: item.quantity,
    rates,
    paid: item.paid(),
    price: rates.pretax_price(item.listed, item.quantity, rules.rounding),
    discounts,
    allowed: Allowed { ..rules.allowed, line_total: min(rules.allowed.line_total, max_move) },
    rounding: rules.rounding,
  }
}

fn Target.line(self, quantity: Quantity, unit_price: UnitPrice) -> Line {
  Line { quantity, unit_price, rates: @rates }
}

fn Target.given_away(self) -> Candidate {
  var line = @line(@quantity, @price)
  line.discount = line.amount(@rounding.mode)
  Candidate { lines: [line], charge: Totals {}, cost: Cost {} }
}

// Returns the lowest and highest unit prices that are allowed and that the new system can hold.
fn Target.price_range(self) -> (UnitPrice, UnitPrice) {
  change = @allowed.unit_price - @allowed.unit_price % @rounding.price_step()
  (max(@price - change, 0), @price + change)
}

// Returns the lowest and highest amounts, before discount and tax, that are worth trying. The extra
// centavo allows for the rounding of taxes.
fn Target.amount_range(self) -> (Money, Money) {
  low = @rates.pretax_amount(@paid - @allowed.line_total, :floor) - 0.01
  high = @rates.pretax_amount(@paid + @allowed.line_total, :ceiling) + 0.01
  (low + @discounts[0], high + @discounts[@discounts.size - 1])
}

// With six decimals there can be thousands of allowed prices, and most give the same amount. So
// this works back from each amount to the allowed prices on either side of it.
fn Target.try_single_lines(self, edit found: Found) {
  (low, high) = @amount_range()
  (cheapest, dearest) = @price_range()
  step = @rounding.price_step()
  var prices: List<UnitPrice> = [@price]
  for centavos in low.units..=high.units {
    below = step * (centavos * units_per_centavo / (@quantity * step.units))
    for price in [below, below + step] { prices.push_unique(price.clamp(cheapest, dearest)) }
  }

  for price in prices { @try_lines([@line(@quantity, price)], edit found) }
}

// Each line's tax is rounded by itself, so dividing one can reach a total that it skips.
fn each_division(line: Line, visit: fn(Line, Line)) {
  for count in 1..=min(line.quantity / 2, max_division) {
    visit(Line { ..line, quantity: line.quantity - count }, Line { ..line, quantity: count })
  }
}

// Visits pairs of undiscounted lines that hold the whole quantity and about the right amount.
fn Target.each_split(self, visit: fn(Line, Line)) {
  (low, high) = @amount_range()

  // The extra centavos allow for the rounding of each line's amount.
  least = (low - 0.02).units * units_per_centavo
  most = (high + 0.02).units * units_per_centavo
  prices = @split_prices()
  for at, price in prices {
    base = price.units * @quantity
    if least <= base <= most { each_division(@line(@quantity, price), visit) }

    // Raise just enough units to a higher price to add each centavo.
    for higher in prices[at + 1..] {
      gap = (higher - price).units
      first = max((least - base).ceil_div(gap), 1)
      last = min((most - base).floor_div(gap), @quantity - 1)
      for count in first..=last by units_per_centavo.ceil_div(gap) {
        visit(@line(@quantity - count, price), @line(count, higher))
      }
    }
  }
}

// Returns the prices that the parts of a split line may have, in rising order.
fn Target.split_prices(self) -> List<UnitPrice> {
  step = @rounding.price_step()
  var prices: List<UnitPrice> = [@price - step, @price + step]
  for centavos in -max_split_change..=max_split_change {
    prices.push_unique(@price + UnitPrice.units(centavos * units_per_centavo))
  }

  (cheapest, dearest) = @price_range()
  prices.filter(price => cheapest <= price <= dearest).sorted()
}

// Some ordinary totals need three lines, such as 100 units at 10.00 with 16% IVA. There are many
// ways to make three, so they're only tried for the exact total.
fn Target.try_three_lines(self, edit found: Found) {
  exact = Target { ..self, allowed: Allowed { ..@allowed, line_total: 0 } }
  exact.each_split((first, second) => {
    each_division(first, (a, b) => exact.try_lines([a, b, second], edit found))
    each_division(second, (a, b) => exact.try_lines([first, a, b], edit found))
  })
}

// Tries these lines with each discount, which they share in proportion to their amounts.
fn Target.try_lines(self, take lines: List<Line>, edit found: Found) {
  amounts = lines.map(line => line.amount(@rounding.mode).units)
  for discount in @discounts {
    if discount.units >= amounts.sum() { continue }  // What was paid for may not become free.
    shares = discount.split_by_weights(amounts) else panic("some amount is positive")
    for at, share in shares { lines[at].discount = share }
    @consider(lines, edit found)
  }
}

// Keeps these lines if their total is allowed, and nothing better has been found for it.
fn Target.consider(self, lines: [Line], edit found: Found) {
  charge = new_system.recalculate(lines, @rounding)
  moved = (charge.gross() - @paid).abs()
  if moved > @allowed.line_total { return }

  price_change = lines.sum(line => (line.unit_price - @price).abs())
  cost = Cost { splits: lines.size - 1, moved, price_change }
  if found.get(charge.gross()) is some(best) and best.cost <= cost { return }
  found[charge.gross()] = Candidate { lines, charge, cost }
}
