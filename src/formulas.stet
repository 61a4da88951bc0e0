// README.md's formulas for the new system, in exact whole centavos. Only claims use them. They call
// none of the program's arithmetic, so that one slip can't change both.
import ./money { Quantity }
import ./new_system { Line, Rates, Rounding }

// The fraction `numerator / denominator`, rounded to a whole number.
pub spec fn rounded(numerator: Int, denominator: Int, mode: Round) -> Int {
  require denominator > 0

  below = numerator.floor_div(denominator)
  rest = numerator - below * denominator
  is_tie = 2 * rest == denominator
  is_past_half = 2 * rest > denominator
  rises = match mode {
    :floor => false
    :ceiling => rest > 0
    :up => rest > 0 and numerator > 0
    :down => rest > 0 and numerator < 0
    :half_up => is_past_half or (is_tie and numerator > 0)
    :half_down => is_past_half or (is_tie and numerator < 0)
    :half_even => is_past_half or (is_tie and below % 2 != 0)
  }

  if rises { below + 1 } else { below }
}

// A line's quantity, which is in thousandths, times its unit price, in millionths of a peso.
pub spec fn amount(line: Line, mode: Round) -> Int {
  opaque
  rounded(line.unit_price.units * line.quantity.units, 10_000_000, mode)
}

pub spec fn net(line: Line, mode: Round) -> Int { amount(line, mode) - line.discount.units }

// The rate is in millionths.
pub spec fn tax(base: Int, rate: Int, mode: Round) -> Int {
  opaque
  rounded(base * rate, 1_000_000, mode)
}

pub spec fn with_tax(pretax: Int, rates: Rates, mode: Round) -> Int {
  ieps = tax(pretax, rates.ieps.units, mode)
  pretax + ieps + tax(pretax + ieps, rates.iva.units, mode)
}

// Each pair of rates that the lines have, once.
pub spec fn distinct_rates(lines: [Line]) -> [Rates] {
  last = lines.last() else return []
  earlier = distinct_rates(lines[..lines.size - 1])
  if earlier.has(last.rates) { earlier } else { earlier + [last.rates] }
}

pub spec fn pooled_net(lines: [Line], rates: Rates, mode: Round) -> Int {
  lines.sum(line => if line.rates == rates { net(line, mode) } else { 0 })
}

// What the new system charges for an invoice that has these lines.
pub spec fn total(lines: [Line], rounding: Rounding) -> Int {
  opaque
  mode = rounding.mode
  match rounding.tax {
    :per_line => lines.sum(line => with_tax(net(line, mode), line.rates, mode))
    :per_invoice =>
      distinct_rates(lines).sum(rates => with_tax(pooled_net(lines, rates, mode), rates, mode))
  }
}

// `with_exact_tax` is in trillionths, so an amount is multiplied by this to be compared with it.
pub const exact_scale = 1_000_000_000_000

// What a pretax amount comes to if its taxes aren't rounded, in trillionths of its own unit.
pub spec fn with_exact_tax(pretax: Int, rates: Rates) -> Int {
  pretax * ((1_000_000 + rates.ieps.units) * (1_000_000 + rates.iva.units))
}

// The value of a unit price's last decimal, in millionths of a peso.
pub spec fn price_step(rounding: Rounding) -> Int {
  match rounding.price_decimals {
    2 => 10_000
    3 => 1_000
    4 => 100
    5 => 10
    else => 1
  }
}

pub spec fn without_tax(gross: Int, rates: Rates, mode: Round) -> Int {
  opaque
  rounded(gross * exact_scale, with_exact_tax(1, rates), mode)
}

// The pretax price of one unit, in millionths of a peso, rounded to the new system's decimals.
pub spec fn nearest_price(gross: Int, quantity: Quantity, rates: Rates, rounding: Rounding) -> Int {
  opaque
  step = price_step(rounding)
  one_step = with_exact_tax(quantity.units * step, rates)
  step * rounded(gross * 10_000_000 * exact_scale, one_step, :half_up)
}
