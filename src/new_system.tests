const usual = Rounding { mode: :half_up, price_decimals: 2, tax: :per_line }
const general = Rates { iva: 0.16 }
const beer = Rates { iva: 0.16, ieps: 0.265 }

test "tax is charged after the discount" {
  line = Line { quantity: 3, unit_price: 10.01, discount: 5, rates: general }
  expect recalculate([line], usual) == Totals { net: 25.03, iva: 4.00 }
}

test "IVA is charged on top of IEPS" {
  line = Line { quantity: 1, unit_price: 100, rates: beer }
  expect recalculate([line], usual) == Totals { net: 100, ieps: 26.50, iva: 20.24 }
}

test "each line's tax is rounded by itself" {
  line = Line { quantity: 1, unit_price: 0.03, rates: general }
  expect recalculate([line, line], usual) == Totals { net: 0.06, iva: 0 }
}

test "per invoice, tax is rounded once for the lines that have the same rates" {
  line = Line { quantity: 1, unit_price: 0.03, rates: general }
  lines = [line, Line { quantity: 1, unit_price: 100, rates: beer }, line]
  expect recalculate(lines, Rounding { ..usual, tax: :per_invoice })
    == Totals { net: 100.06, ieps: 26.50, iva: 20.25 }
}

test "the mode settles a tie in an amount and in a tax" {
  line = Line { quantity: 5, unit_price: 0.025, rates: general }
  expect line.amount(each(:half_up, :up)) == 0.13
  expect line.amount(each(:half_even, :half_down, :down)) == 0.12
  expect beer.charge(1, :half_up).ieps == 0.27
  expect beer.charge(1, :half_even).ieps == 0.26
}

test "a fractional quantity's amount is rounded once, by the mode" {
  line = Line { quantity: 0.125, unit_price: 189.96, rates: general }
  expect line.amount(each(:half_up, :up)) == 23.75
  expect line.amount(each(:half_even, :half_down, :down)) == 23.74
  expect Line { ..line, quantity: 0.499, unit_price: 0.01002 }.amount(:half_up) == 0
  expect Line { ..line, quantity: 0.001, unit_price: 0.000001 }.amount(:up) == 0.01
}

test "some totals can't be reached by one line" {
  expect general.charge(85.34, :half_up).gross() == 98.99
  expect general.charge(85.35, :half_up).gross() == 99.01
}

type Nets = List<money.Amount> where 1 <= it.size <= 3

// The search looks only inside this range, so one that's too narrow would lose matches.
test "under any rates, the lines' net amount is in the range for their total" (
  nets: Nets,
  rates: Rates,
  rounding: Rounding,
) {
  lines =
    nets.map(net => Line { quantity: 1, unit_price: UnitPrice.units(net.units * 10_000), rates })
  range = rates.net_range(recalculate(lines, rounding).gross(), lines.size, rounding)
  expect range is some((low, high)) and low <= nets.sum() <= high
}

test "a whole rate isn't rounded, so it doesn't widen the range" {
  rounding = Rounding { mode: each(Round.all), price_decimals: 2, tax: :per_line }
  whole = Rates { iva: 1, ieps: 2 }
  expect whole.net_range(6, 3, rounding) == (1, 1)
  expect whole.net_range(each(5.99, 6.01), 3, rounding) is none
}
