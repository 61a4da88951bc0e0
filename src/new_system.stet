// The replacement system's arithmetic: what it charges for lines that have pretax prices.
import ./formulas
import ./money { Fraction, Money, Quantity, UnitPrice, billionths_per_centavo }

// A factor is the product of two numbers in millionths, so this is a factor of 1.
const factor_scale = 1_000_000 * 1_000_000

// A rate is a fraction. The limit catches a percentage that was given by mistake, such as 8 or 16.
pub type Rate = Fraction where 0 <= it <= 5

// IEPS is charged on the net amount, and IVA on the net amount plus IEPS.
pub data Rates { iva: Rate, ieps: Rate = 0 }

pub type PriceDecimals = Int where 2 <= it <= 6

// With `per_invoice`, the lines that have the same rates are added up and then taxed once.
pub type TaxRounding = per_line | per_invoice

pub data Rounding { mode: Round, price_decimals: PriceDecimals, tax: TaxRounding }

// Returns the smallest difference between two unit prices.
pub fn Rounding.price_step(self) -> UnitPrice {
  claim result.units == formulas.price_step(self)

  UnitPrice.units(10.pow(6 - @price_decimals))
}

// Returns the most that rounding a positive amount can take off, and the most that it can add.
pub fn Rounding.error_in_half_centavos(self) -> (Int, Int) {
  match @mode {
    :half_up | :half_even | :half_down => (1, 1)
    :up | :ceiling => (0, 2)
    :down | :floor => (2, 0)
  }
}

pub data Line { quantity: Quantity, unit_price: UnitPrice, discount: Money = 0, rates: Rates }

pub data Totals { net: Money = 0, ieps: Money = 0, iva: Money = 0 }

pub fn Totals.gross(self) -> Money { @net + @ieps + @iva }

pub fn Totals.plus(self, other: Totals) -> Totals {
  Totals { net: @net + other.net, ieps: @ieps + other.ieps, iva: @iva + other.iva }
}

pub fn Totals.minus(self, other: Totals) -> Totals {
  Totals { net: @net - other.net, ieps: @ieps - other.ieps, iva: @iva - other.iva }
}

// Returns the quantity times the unit price, to the centavo.
pub fn Line.amount(self, mode: Round) -> Money {
  claim result.units == formulas.amount(self, mode)
  claim (result.units * billionths_per_centavo - @unit_price.units * @quantity.units).abs()
    < billionths_per_centavo

  centavos = @unit_price.units.mul_div(@quantity.units, billionths_per_centavo, mode)
    else panic("amounts are limited where they're read")
  Money.units(centavos)
}

pub fn Line.net(self, mode: Round) -> Money { @amount(mode) - @discount }

fn tax_on(base: Money, rate: Rate, mode: Round) -> Money {
  claim result.units == formulas.tax(base.units, rate.units, mode)

  // Whatever the mode, rounding changes a tax by less than a centavo.
  claim (result.units * 1_000_000 - base.units * rate.units).abs() < 1_000_000

  base.mul(rate, mode) else panic("amounts and rates are limited where they're read")
}

pub fn Rates.charge(self, net: Money, mode: Round) -> Totals {
  claim result.net == net and result.ieps.units == formulas.tax(net.units, @ieps.units, mode)
  claim (result.net + result.ieps + result.iva).units == formulas.with_tax(net.units, self, mode)

  ieps = tax_on(net, @ieps, mode)
  Totals { net, ieps, iva: tax_on(net + ieps, @iva, mode) }
}

// Returns the net amount that would come to `gross` if taxes weren't rounded.
pub fn Rates.pretax_amount(self, gross: Money, mode: Round) -> Money {
  claim result.units == formulas.without_tax(gross.units, self, mode)

  // With its tax put back, it's less than one taxed centavo from `gross`.
  claim formulas.with_exact_tax(result.units - 1, self)
    < gross.units * formulas.exact_scale
    < formulas.with_exact_tax(result.units + 1, self)

  gross.mul_div(factor_scale, @factor(), mode) else panic("taking out tax can't overflow")
}

// Returns the nearest pretax unit price that the new system can hold, for `quantity` units that
// come to `gross`.
pub fn Rates.pretax_price(self, gross: Money, quantity: Quantity, rounding: Rounding) -> UnitPrice {
  claim result.units == formulas.nearest_price(gross.units, quantity, self, rounding)

  // With its tax put back, it misses `gross` by at most half of what the next price would add.
  claim 2
      * (
        formulas.with_exact_tax(result.units * quantity.units, self)
          - gross.units * 10_000_000 * formulas.exact_scale
      ).abs()
    <= formulas.with_exact_tax(formulas.price_step(rounding) * quantity.units, self)

  step = rounding.price_step()
  exact = i128(gross.units) * billionths_per_centavo * factor_scale
  step * Int(divide(exact, i128(@factor()) * quantity.units * step.units, :half_up))
}

fn divide(numerator: i128, denominator: i128, mode: Round) -> i128 {
  require denominator > 0
  claim result == formulas.rounded(numerator, denominator, mode)

  numerator.div_round(denominator, mode) else panic("the denominator is positive")
}

// Returns a range that holds the net amount of any `line_count` lines that come to `gross`, or none
// if no lines could.
pub fn Rates.net_range(self, gross: Money, line_count: Int, rounding: Rounding) -> (Money, Money)? {
  times_taxed = if rounding.tax is :per_line { line_count } else { 1 }

  // A tax is rounded unless its rate is whole, and IVA is charged on what IEPS was rounded by.
  ieps_error = if @ieps % 1 != 0 { (1 + @iva).units * 1_000_000 } else { 0 }
  iva_error = if @iva % 1 != 0 { factor_scale } else { 0 }
  slack = times_taxed * (ieps_error + iva_error) / 2
  (loss, gain) = rounding.error_in_half_centavos()
  exact = i128(gross.units) * factor_scale
  low = Int(divide(exact - gain * slack, @factor(), :ceiling))
  high = Int(divide(exact + loss * slack, @factor(), :floor))
  if low > high { return none }
  if times_taxed > 1 { return (Money.units(low), Money.units(high)) }

  // When it's taxed once, each net amount has a total of its own.
  for centavos in low..=high {
    net = Money.units(centavos)
    if @charge(net, rounding.mode).gross() == gross { return (net, net) }
  }

  none
}

// Returns what both taxes together multiply an amount by, in trillionths.
fn Rates.factor(self) -> Int { (1 + @ieps).units * (1 + @iva).units }

// Returns the totals of an invoice that has these lines.
pub fn recalculate(lines: [Line], rounding: Rounding) -> Totals {
  claim (result.net + result.ieps + result.iva).units == formulas.total(lines, rounding)

  mode = rounding.mode
  var totals = Totals {}
  match rounding.tax {
    :per_line => for line in lines {
      totals = totals.plus(line.rates.charge(line.net(mode), mode))
    }
    :per_invoice => {
      var nets = Map<Rates, Money>()
      for at, line in lines {
        invariant nets.keys() == formulas.distinct_rates(lines[..at])
        invariant every rates: Rates {
          (nets.get(rates) else 0).units == formulas.pooled_net(lines[..at], rates, mode)
        }

        nets.get_or_insert(line.rates, 0) += line.net(mode)
      }

      prove every rates, net in nets { net.units == formulas.pooled_net(lines, rates, mode) }
      for rates, net in nets { totals = totals.plus(rates.charge(net, mode)) }
      prove (totals.net + totals.ieps + totals.iva).units
        == nets.entry_list().sum(pool => formulas.with_tax(pool.value.units, pool.key, mode))
      prove (totals.net + totals.ieps + totals.iva).units == nets.keys()
        .sum(rates => formulas.with_tax(formulas.pooled_net(lines, rates, mode), rates, mode))
    }
  }

  totals
}
