// The unit prices that an item's new lines may have, and which of them gives an amount.
import ./items { Item }
import ./money {
  Money, Quantity, UnitPrice, billionths_per_centavo, ceil_div, exact_amount, is_whole,
}
import ./new_system { Line, Rates, Rounding }
import ./rules { Rules }

// A price may be up to `leeway` from the nearest pretax price.
pub data Prices { nearest: UnitPrice, leeway: UnitPrice, rates: Rates, rounding: Rounding }

pub fn Prices.of(item: Item, rules: Rules) -> Prices {
  Prices {
    nearest: item.nearest_price(rules.rounding),
    leeway: rules.allowed.unit_price,
    rates: item.product.rates,
    rounding: rules.rounding,
  }
}

// Returns the lowest and highest prices that are allowed and that the new system can hold.
pub fn Prices.range(self) -> (UnitPrice, UnitPrice) {
  change = @leeway - @leeway % @rounding.price_step()
  (max(@nearest - change, 0), @nearest + change)
}

pub fn Prices.line(self, quantity: Quantity, unit_price: UnitPrice) -> Line {
  Line { quantity, unit_price, rates: @rates }
}

// Returns how far the line's price is from the nearest.
pub fn Prices.change(self, line: Line) -> UnitPrice { (line.unit_price - @nearest).abs() }

// Returns the line that has this amount at the nearest allowed price, if any has. With six
// decimals, thousands of prices can give the same amount.
pub fn Prices.line_for(self, quantity: Quantity, amount: Money) -> Line? {
  (least, most) = @unrounded(quantity, amount, amount, line_count: 1)
  step = @rounding.price_step()
  per_step = exact_amount(step, quantity)
  most_steps = most.floor_div(per_step)

  // Most amounts fall between two prices, and wide division is slow.
  if most_steps * per_step < least { return none }

  (cheapest, dearest) = @range()
  low = max(step * Int(ceil_div(least, per_step)), cheapest)
  high = min(step * Int(most_steps), dearest)
  if low > high { return none }

  // A price at the very edge may round the other way, so its neighbors are tried too.
  closest = @nearest.clamp(low, high)
  for price in [closest, closest - step, closest + step] {
    line = @line(quantity, price)
    if low <= price <= high and line.amount(@rounding.mode) == amount { return line }
  }

  none
}

// Some lines hold `quantity` between them, and their amounts add up to between `least` and `most`.
// Returns the least and the most that those could be before rounding, in billionths of a peso.
pub fn Prices.unrounded(
  self,
  quantity: Quantity,
  least: Money,
  most: Money,
  line_count: Int,
) -> (i128, i128) {
  // With two decimals, a whole quantity's amount is never rounded.
  is_exact = @rounding.price_decimals == 2 and is_whole(quantity)
  slack = if is_exact { 0 } else { line_count * billionths_per_centavo / 2 }
  (loss, gain) = @rounding.error_in_half_centavos()
  (
    i128(least.units) * billionths_per_centavo - gain * slack,
    i128(most.units) * billionths_per_centavo + loss * slack,
  )
}
