// Lists the parts that are worth trying when a line is split. These bounds are in README.md.
import ./money {
  Measure, Money, Quantity, UnitPrice, billionths_per_centavo, ceil_div, exact_amount, is_whole,
  units_per_centavo,
}
import ./new_system { Line }
import ./unit_prices { Prices }

// Some ordinary totals need three parts, such as 100 units at 10.00 with 16% IVA.
const max_parts = 3

// A small part of a split line has at most this many whole units. The rounding of a 16% or 8% tax
// repeats every 25 centavos, so larger parts would seldom reach a new total.
const max_small_part = 25

// A small part is tried at its nearest price, and at this many amounts on each side of that.
const max_other_amounts = 10

// Three lines take pairs of small parts, and a total that's out of reach tries every pair. So only
// this many are paired, which is all of them with two decimals and the example's limits. As many
// again may hold a weighed line's fraction.
const max_paired_parts = 125

// Two large parts are tried at prices up to this many centavos from the nearest price.
const max_split_change = 5

pub type Splits {
  small_parts: List<Line>,
  paired_parts: List<Line>,
  large_part_prices: List<UnitPrice>,
}

pub fn Splits.of(quantity: Quantity, prices: Prices) -> Splits {
  small_parts = list_small_parts(quantity, prices)
  paired_parts = list_paired_parts(quantity, small_parts, prices)
  Splits { small_parts, paired_parts, large_part_prices: list_large_part_prices(prices) }
}

// Every part of a split line is at least 1, so one under 2 stays whole.
pub fn most_parts(quantity: Quantity) -> Int { quantity.to_int(:down).clamp(1, max_parts) }

// Returns the small parts to try for a line in this many parts, with the nearest prices first.
pub fn Splits.small_parts_for(self, part_count: Int) -> [Line] {
  if part_count > 2 { @paired_parts } else { @small_parts }
}

// Visits pairs of parts of any size that hold `quantity`, and whose amounts before rounding add up
// to between `least` and `most` billionths of a peso.
pub fn Splits.each_large_pair(
  self,
  quantity: Quantity,
  least: i128,
  most: i128,
  prices: Prices,
  visit: fn(Line, Line),
) {
  for at, price in @large_part_prices {
    if exact_amount(price, quantity) > most { return }

    // Raise some units to a higher price, enough at a time to add a twentieth of a centavo. After
    // a whole centavo, the parts would tend to round just as they did before.
    for higher in @large_part_prices[at + 1..] {
      if exact_amount(higher, quantity) <= least { continue }
      gap = Int(exact_amount(higher - price, 1))
      each_fraction(quantity, fraction => {
        base = exact_amount(price, quantity - fraction) + exact_amount(higher, fraction)
        first = Int(max(ceil_div(least - base, gap), 1))
        last = Int(min((most - base).floor_div(gap), quantity.to_int(:down) - 1))
        for count in first..=last by max(billionths_per_centavo / (20 * gap), 1) {
          raised = Measure(count) + fraction
          visit(prices.line(quantity - raised, price), prices.line(raised, higher))
        }
      })
    }
  }
}

// Returns the small parts that may be split off, with those at the nearest prices first.
fn list_small_parts(quantity: Quantity, prices: Prices) -> List<Line> {
  step = prices.rounding.price_step()
  (cheapest, dearest) = prices.range()
  var parts = List<Line>()
  for size in small_sizes(quantity) {
    at_nearest = prices.line(size, prices.nearest).amount(prices.rounding.mode)
    for distance in -max_other_amounts..=max_other_amounts {
      // Step by prices or by centavos, whichever changes the amount more.
      if exact_amount(step, size) >= billionths_per_centavo {
        price = prices.nearest + step * distance
        if cheapest <= price <= dearest { parts.push(prices.line(size, price)) }
      } else if prices.line_for(size, at_nearest + Money.units(distance)) is some(part) {
        parts.push(part)
      }
    }
  }

  parts.sort_by_int(part => prices.change(part).units)
  parts
}

// Returns the sizes that a small part may have, in rising order. None is over half of the line.
fn small_sizes(quantity: Quantity) -> List<Quantity> {
  var sizes = List<Quantity>()
  for count in 1..=min(quantity.to_int(:down) / 2, max_small_part) {
    each_fraction(quantity, fraction => {
      size = Measure(count) + fraction
      if 2 * size <= quantity { sizes.push(size) }
    })
  }

  sizes
}

// Returns the small parts whose amounts change the least, with those at the nearest prices first.
fn list_paired_parts(quantity: Quantity, small_parts: [Line], prices: Prices) -> List<Line> {
  var parts = List<Line>()
  each_fraction(quantity, fraction => {
    var alike = small_parts.filter(part => part.quantity % 1 == fraction)
    alike.sort_by_int(part => prices.change(part).units * part.quantity.units)
    parts.extend(alike.first_items(max_paired_parts))
  })

  parts.sort_by_int(part => prices.change(part).units)
  parts
}

// Returns the prices that two large parts may have, in rising order.
fn list_large_part_prices(prices: Prices) -> List<UnitPrice> {
  step = prices.rounding.price_step()
  var tried: List<UnitPrice> = [prices.nearest - step, prices.nearest + step]
  for centavos in -max_split_change..=max_split_change {
    tried.push(prices.nearest + UnitPrice.units(centavos * units_per_centavo))
  }

  (cheapest, dearest) = prices.range()
  var allowed = tried.map(price => price.clamp(cheapest, dearest)).sorted()
  allowed.dedup()
  allowed
}

// Visits what a part may have beyond its whole units: none of the line's fraction, or all of it.
fn each_fraction(quantity: Quantity, visit: fn(Measure)) {
  visit(0)
  if not is_whole(quantity) { visit(quantity % 1) }
}
