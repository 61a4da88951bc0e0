// Unpacks an old invoice's lines into items, each of which is a single product.
import ./formulas
import ./money {
  Amount, Money, Quantity, UnitPrice, billionths_per_centavo, exact_amount, fits_decimals,
  is_in_proportion, max_pesos,
}
import ./new_system { Rounding }
import ./old_system { Invoice }
import ./refusal { Refusal }
import ./rules { Part, Product, Rules, decimals_for, is_loose }

// README.md's limits, as the claims state them. They're written apart from money.stet's, which the
// code goes by, so that one slip can't change both.
const trillion_pesos_in_centavos = 1_000_000_000_000 * 100
const trillion_units_in_thousandths = 1_000_000_000_000 * 1000

pub data Item {
  old_line: Size,  // the index of the line that it came from
  product: Product,
  quantity: Quantity,
  listed: Amount,  // its part of that line's amount, including tax and before any discount
  old_price: Amount? = none,  // of one unit or kilo, unless it's in a bundle
  is_free: Bool = false,
  shares: List<Share> = [],
}

// An item's part of one of the invoice's discounts, which is given by its index.
pub data Share { discount: Size, amount: Money }

// What an item cost the customer, which decides how it's priced and what discount it carries.
pub type Kind =
  | marked_free
  | zero_line  // a line of 0.00 that isn't marked free
  | used_up    // discounts took all that there was to pay
  | paid_for

pub fn Item.kind(self) -> Kind {
  if @is_free { return :marked_free }
  if @is_zero_line() { return :zero_line }
  if @paid() == 0 { :used_up } else { :paid_for }
}

// Unlike `kind`, this doesn't add up the shares, so it's cheap to ask for each discount.
pub fn Item.is_zero_line(self) -> Bool { not @is_free and @listed == 0 }

// A free case keeps its price, and is discounted in full.
pub fn Item.is_free_case(self) -> Bool {
  claim result == (@is_free or (@listed > 0 and @centavos_paid() == 0))

  @kind() is :marked_free | :used_up
}

pub fn Item.discount(self) -> Money { @shares.sum(share => share.amount) }

// Returns what it would have cost, if it's marked free.
pub fn Item.free_amount(self) -> Money {
  if @is_free { @listed } else { 0 }
}

// Returns the item's part of what the customer paid.
pub fn Item.paid(self) -> Money {
  claim result.units == @centavos_paid()

  @listed - @free_amount() - @discount()
}

pub spec fn Item.centavos_paid(self) -> Int {
  (if @is_free { 0 } else { @listed.units }) - @shares.sum(share => share.amount).units
}

// A weighed line's amount was rounded, so its price comes from the old price and not from that.
pub fn Item.nearest_price(self, rounding: Rounding) -> UnitPrice {
  claim result.units == @millionths_nearest(rounding)

  price = @old_price else return @product.rates.pretax_price(@listed, @quantity, rounding)
  @product.rates.pretax_price(price, 1, rounding)
}

pub spec fn Item.millionths_nearest(self, rounding: Rounding) -> Int {
  match @old_price {
    some(price) => formulas.nearest_price(price.units, 1, @product.rates, rounding)
    none => formulas.nearest_price(@listed.units, @quantity, @product.rates, rounding)
  }
}

// Whether its share of a bundle is over a trillion pesos a kilo, which no line's price may be.
pub fn Item.is_too_dear(self) -> Bool {
  @old_price is none
    and i128(@listed.units) * billionths_per_centavo > exact_amount(max_pesos, @quantity)
}

// How much of the part the line holds, in thousandths. One of the two quantities is always whole.
spec fn held(line: old_system.Line, part: Part) -> Int {
  opaque
  line.quantity.units * part.quantity.units / 1000
}

// How much of a product an old line holds, in thousandths, whether loose or in bundles, and whether
// free or not.
pub spec fn old_units(line: old_system.Line, sku: Text, rules: Rules) -> Int {
  parts = rules.catalog.get(line.sku) else return 0
  parts.sum(part => if part.product.sku == sku { held(line, part) } else { 0 })
}

pub spec fn units(items: [Item], sku: Text) -> Int {
  items.sum(item => if item.product.sku == sku { item.quantity.units } else { 0 })
}

// Whether the item is one of this line's products, and is free just when the line was. Outside a
// bundle, it has the line's own price and amount.
pub spec fn Item.comes_from(self, line: old_system.Line, rules: Rules) -> Bool {
  @is_free == line.free
    and rules.catalog.get(line.sku) is some(parts)
    and (any part in parts { part.product == @product })
    and if is_loose(line.sku, parts) {
      @old_price == line.price and @listed.units == line.centavos()
    } else {
      @old_price is none and @listed.units <= line.centavos()
    }
}

spec fn Item.is_as_listed(self) -> Bool { @listed >= 0 and @shares.is_empty() }

spec fn can_unpack(line: old_system.Line, rules: Rules) -> Bool {
  rules.catalog.get(line.sku) is some(parts)
    and fits_decimals(line.quantity, decimals_for(line.sku, parts))
    and every part in parts { held(line, part) <= trillion_units_in_thousandths }
}

pub fn unpack(invoice: Invoice, rules: Rules) -> List<Item> {
  // It refuses only an unknown code, too many decimals, a wrong amount, or what's over README.md's
  // limits.
  claim succeeds
    or fails :unknown_sku(_)
    or fails :too_many_decimals(..)
    or fails :wrong_amount(..)
    or fails :too_large
  claim succeeds
    == (invoice.lines.sum(line => line.centavos()) <= trillion_pesos_in_centavos
      and every line in invoice.lines { line.has_fair_amount() and can_unpack(line, rules) })

  claim if succeeds {
    result.sum(item => item.listed).units == invoice.lines.sum(line => line.centavos())
  }

  claim if succeeds {
    result.sum(item => if item.is_free { 0 } else { item.listed }).units
      == invoice.lines.sum(line => if line.free { 0 } else { line.centavos() })
  }

  claim if succeeds {
    every sku: Text {
      units(result, sku) == invoice.lines.sum(line => old_units(line, sku, rules))
    }
  }

  claim if succeeds {
    every item in result {
      invoice.lines.get(item.old_line) is some(line)
        and item.comes_from(line, rules)
        and item.is_as_listed()
    }
  }

  var items = List<Item>(), listed_so_far: Amount = 0
  for index, line in invoice.lines {
    invariant listed_so_far.units == invoice.lines[..index].sum(done => done.centavos())
    invariant items.sum(item => if item.is_free { 0 } else { item.listed }).units
      == invoice.lines[..index].sum(done => if done.free { 0 } else { done.centavos() })

    prove listed_so_far.units + line.centavos() <= invoice.lines.sum(each => each.centavos())
    listed = checked_amount(line, index)
    listed_so_far = Amount.of(listed_so_far + listed) else fail Refusal.too_large
    items.append(unpack_line(line, index, listed, rules))
  }

  items
}

// Returns the line's amount, and refuses a printed one that its quantity and price don't give.
fn checked_amount(line: old_system.Line, old_line: Size) -> Amount {
  claim succeeds or fails :wrong_amount(..) or fails :too_large
  claim succeeds == (line.has_fair_amount() and line.centavos() <= trillion_pesos_in_centavos)
  claim if succeeds { result.units == line.centavos() }

  amount = line.amount else rounded_amount(line, :half_up)
  low = rounded_amount(line, :down)
  high = rounded_amount(line, :up)
  if not (low <= amount <= high) { fail Refusal.wrong_amount(old_line, amount, low, high) }
  Amount.of(amount) else fail Refusal.too_large
}

fn rounded_amount(line: old_system.Line, mode: Round) -> Money {
  line.price.mul(line.quantity, mode) else fail Refusal.too_large
}

fn unpack_line(line: old_system.Line, old_line: Size, listed: Amount, rules: Rules) -> List<Item> {
  proved require listed.units == line.centavos()

  // Unpacking a bundle neither loses a centavo nor invents one.
  claim if succeeds { result.sum(item => item.listed) == listed }
  claim if succeeds {
    every sku: Text { units(result, sku) == old_units(line, sku, rules) }
  }

  claim if succeeds {
    every item in result {
      item.old_line == old_line and item.comes_from(line, rules) and item.is_as_listed()
    }
  }

  // Each product gets its exact proportion, to within a centavo.
  claim if succeeds and rules.catalog.get(line.sku) is some(contents) {
    result.size == contents.size and every at, part in contents {
      result[at].product == part.product
        and is_in_proportion(
          result[at].listed.units,
          listed.units,
          part.weight,
          contents.sum(each => each.weight),
        )
    }
  }

  // No quantity is rounded.
  claim if succeeds and rules.catalog.get(line.sku) is some(contents) {
    every at, part in contents {
      result[at].quantity.units * 1000 == line.quantity.units * part.quantity.units
    }
  }

  claim succeeds or fails :unknown_sku(_) or fails :too_many_decimals(..) or fails :too_large
  claim succeeds == can_unpack(line, rules)

  parts = rules.catalog.get(line.sku) else fail Refusal.unknown_sku(line.sku)
  decimals = decimals_for(line.sku, parts)
  if not fits_decimals(line.quantity, decimals) {
    fail Refusal.too_many_decimals(old_line, line.sku, line.quantity, decimals)
  }

  shares =
    listed.split_by_weights(parts.map(part => part.weight)) else panic("some part has a weight")
  var items = List<Item>()
  for index, part in parts {
    quantity = quantity_held(line, part) else fail Refusal.too_large
    items.push(Item {
      old_line,
      product: part.product,
      quantity,
      listed: shares[index],
      old_price: if is_loose(line.sku, parts) { line.price } else { none },
      is_free: line.free,
    })
  }

  items
}

// Returns none if it's over a trillion. One of the two quantities is whole, so nothing is rounded.
fn quantity_held(line: old_system.Line, part: Part) -> Quantity? {
  proved require money.is_whole(line.quantity) or part.quantity == 1

  claim (result is not none) == (held(line, part) <= trillion_units_in_thousandths)
  claim if result is some(quantity) {
    quantity.units == held(line, part)
      and quantity.units * 1000 == line.quantity.units * part.quantity.units
  }

  Quantity.of(try line.quantity.mul(part.quantity, :down))
}
