// The checks that the search's answer has to pass before an invoice is accepted.
import ./items { Item }
import ./money { Money }
import ./new_system { Line, Rounding, Totals }
import ./rules { Rules }

// An item, with the lines that stand for it in the new system.
pub data Entry { item: Item, lines: List<Line> }

// How many of a product the entry's new lines hold.
pub spec fn Entry.units(self, sku: Text) -> Int {
  if @item.product.sku == sku { @lines.sum(line => line.quantity) } else { 0 }
}

pub spec fn new_units(entries: [Entry], sku: Text) -> Int { entries.sum(entry => entry.units(sku)) }

// Returns what the new system charges for an invoice with all of these entries' lines.
pub fn recalculate(entries: [Entry], rounding: Rounding) -> Totals {
  new_system.recalculate(entries.flat_map(entry => entry.lines), rounding)
}

// Returns what the new system would charge for this entry alone.
pub fn Entry.charge(self, rounding: Rounding) -> Totals { new_system.recalculate(@lines, rounding) }

pub fn Entry.keeps_quantity(self) -> Bool { @lines.sum(line => line.quantity) == @item.quantity }

// What cost nothing is discounted in full. Anything else keeps its own discount, without the tax.
pub fn Entry.keeps_discount(self, mode: Round) -> Bool {
  if not @lines.all(line => 0 <= line.discount <= line.amount(mode)) { return false }
  if not @item.is_free and @item.shares.is_empty() { return @lines.all(line => line.discount == 0) }
  if @item.paid() == 0 { return @lines.all(line => line.net(mode) == 0) }

  rates = @item.product.rates
  rates.pretax_amount(@item.discount(), :floor)
    <= @lines.sum(line => line.discount)
    <= rates.pretax_amount(@item.discount(), :ceiling)
}

pub fn Entry.is_within_limits(self, rules: Rules) -> Bool {
  rates = @item.product.rates
  nearest = rates.pretax_price(@item.listed, @item.quantity, rules.rounding)
  total = @charge(rules.rounding).gross()
  @lines.all(
    line => line.rates == rates and (line.unit_price - nearest).abs() <= rules.allowed.unit_price
  )
    and @lines.all(
      line => line.unit_price >= 0 and line.unit_price % rules.rounding.price_step() == 0
    )
    and (total - @item.paid()).abs() <= rules.allowed.line_total
    and (total == 0) == (@item.paid() == 0)
}

pub fn Entry.is_faithful(self, rules: Rules) -> Bool {
  @keeps_quantity() and @keeps_discount(rules.rounding.mode) and @is_within_limits(rules)
}
