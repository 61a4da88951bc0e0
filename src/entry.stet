// The checks that the search's answer has to pass before an invoice is accepted.
import ./formulas
import ./items { Item }
import ./money { Money, is_whole }
import ./new_system { Line, Rounding, Totals }
import ./rules { Rules }

// An item, with the lines that stand for it in the new system.
pub data Entry { item: Item, lines: List<Line> }

// How much of a product the entry's new lines hold, in thousandths.
pub spec fn Entry.units(self, sku: Text) -> Int {
  if @item.product.sku == sku { @lines.sum(line => line.quantity).units } else { 0 }
}

pub spec fn new_units(entries: [Entry], sku: Text) -> Int { entries.sum(entry => entry.units(sku)) }

// The allowed adjustment, measured by the formulas alone.
pub spec fn Entry.is_near_original(self, rules: Rules) -> Bool {
  opaque
  nearest = @item.millionths_nearest(rules.rounding)
  total = formulas.total(@lines, rules.rounding)
  (total - @item.centavos_paid()).abs() <= rules.allowed.line_total.units
    and (total == 0) == (@item.centavos_paid() == 0)
    and every line in @lines {
      line.unit_price >= 0
        and (line.unit_price.units - nearest).abs() <= rules.allowed.unit_price.units
    }
}

// With its tax put back, the lines' discount is less than one taxed centavo from the item's own.
pub spec fn Entry.passes_on_discount(self) -> Bool {
  opaque
  given = @lines.sum(line => line.discount).units
  formulas.with_exact_tax(given - 1, @item.product.rates)
    < @item.shares.sum(share => share.amount).units * formulas.exact_scale
    < formulas.with_exact_tax(given + 1, @item.product.rates)
}

// Returns what the new system charges for an invoice with all of these entries' lines.
pub fn recalculate(entries: [Entry], rounding: Rounding) -> Totals {
  new_system.recalculate(entries.flat_map(entry => entry.lines), rounding)
}

// Returns what the new system would charge for this entry alone.
pub fn Entry.charge(self, rounding: Rounding) -> Totals { new_system.recalculate(@lines, rounding) }

pub fn Entry.keeps_quantity(self) -> Bool { @lines.sum(line => line.quantity) == @item.quantity }

// A line is split only by whole units, and its fraction stays together on one part. No part has
// more decimals than its product permits.
pub fn Entry.has_no_crumbs(self) -> Bool {
  @lines.count(line => not is_whole(line.quantity)) <= 1
    and @lines.all(line => @item.product.permits(line.quantity))
    and (@lines.size == 1 or @lines.all(line => line.quantity >= 1))
}

// A free case, or a line that discounts used up, is discounted in full. A line of 0.00 has no
// discount, and any other has its own share without the tax.
pub fn Entry.keeps_discount(self, mode: Round) -> Bool {
  // The search goes by `kind` too, so these claims tell the kinds apart without it.
  claim if result and not @item.is_free and @item.centavos_paid() != 0 { @passes_on_discount() }
  claim if result and @item.is_free {
    every line in @lines { formulas.net(line, mode) == 0 }
  }

  claim if result and @item.listed > 0 and @item.centavos_paid() == 0 {
    every line in @lines { formulas.net(line, mode) == 0 }
  }

  claim if result and not @item.is_free and @item.listed == 0 {
    every line in @lines { line.discount == 0 }
  }

  @lines.all(line => 0 <= line.discount <= line.amount(mode)) and match @item.kind() {
    :marked_free | :used_up => @item.paid() == 0 and @lines.all(line => line.net(mode) == 0)
    :zero_line => @item.shares.is_empty() and @lines.all(line => line.discount == 0)
    :paid_for => @has_share_without_tax()
  }
}

// It may be rounded either way.
fn Entry.has_share_without_tax(self) -> Bool {
  rates = @item.product.rates
  rates.pretax_amount(@item.discount(), :floor)
    <= @lines.sum(line => line.discount)
    <= rates.pretax_amount(@item.discount(), :ceiling)
}

pub fn Entry.is_within_limits(self, rules: Rules) -> Bool {
  claim if result { @is_near_original(rules) }

  rates = @item.product.rates
  nearest = @item.nearest_price(rules.rounding)
  total = @charge(rules.rounding).gross()
  @lines.all(
    line => line.rates == rates and (line.unit_price - nearest).abs() <= rules.allowed.unit_price
  )
    and @lines.all(
      line => line.unit_price >= 0 and line.unit_price % rules.rounding.price_step() == 0
    )
    and (total - @item.paid()).abs() <= rules.allowed.line_total
    and (total == 0) == (@item.paid() == 0)
}

pub fn Entry.is_faithful(self, rules: Rules) -> Bool {
  @keeps_quantity()
    and @has_no_crumbs()
    and @keeps_discount(rules.rounding.mode)
    and @is_within_limits(rules)
}
