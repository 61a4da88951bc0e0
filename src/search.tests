// Compares the conversion of whole invoices with brute force, which shares none of the search's
// code. It does use the arithmetic and the checks on an entry, which have claims of their own.
import random
import ./conversion
import ./discounts
import ./entry { Entry }
import ./money { Measure, Quantity, UnitPrice }
import ./new_system { Rounding, TaxRounding }
import ./old_system { Discount, Invoice }
import ./rules { Allowed, Part, Parts, Product }
import ./samples { example_rules, first_parts, invoice_of, sold }

// Returns every way to write `quantity` units as exactly `count` lines.
fn every_division(
  quantity: Quantity,
  count: Int,
  prices: [UnitPrice],
  rates: Rates,
) -> List<List<Line>> {
  if count == 1 {
    return prices.map(unit_price => List.filled(1, Line { quantity, unit_price, rates }))
  }

  var divisions = List<List<Line>>()
  for unit_price in prices {
    for first in first_parts(quantity) {
      for rest in every_division(quantity - first, count - 1, prices, rates) {
        divisions.push([Line { quantity: first, unit_price, rates }] + rest)
      }
    }
  }

  divisions
}

fn nearest_price(item: Item, rules: Rules) -> UnitPrice {
  if item.old_price is some(price) {
    return item.product.rates.pretax_price(price, 1, rules.rounding)
  }

  item.product.rates.pretax_price(item.listed, item.quantity, rules.rounding)
}

// README.md's bound on the prices of a split line: all but one of its parts have at most half of
// the units, and are within ten prices or ten centavos of what the nearest price gives.
fn is_within_bounds(lines: [Line], nearest: UnitPrice, rounding: Rounding) -> Bool {
  quantity = lines.sum(line => line.quantity)
  small_parts = lines.count(line => {
    at_nearest = Line { ..line, unit_price: nearest }.amount(rounding.mode)
    is_near = (line.unit_price - nearest).abs() <= rounding.price_step() * 10
      or (line.amount(rounding.mode) - at_nearest).abs() <= 0.10
    2 * line.quantity <= quantity and is_near
  })

  small_parts >= lines.size - 1
}

// Returns every allowed pricing of up to `most_lines` lines, which share the discount by amount.
fn every_pricing(item: Item, rules: Rules, most_lines: Int) -> List<Entry> {
  rates = item.product.rates
  mode = rules.rounding.mode
  nearest = nearest_price(item, rules)
  if item.is_free or (item.paid() == 0 and item.listed > 0) {
    line = Line { quantity: item.quantity, unit_price: nearest, rates }
    return [Entry { item, lines: [Line { ..line, discount: line.amount(mode) }] }]
  }

  step = rules.rounding.price_step()
  reach = rules.allowed.unit_price.units / step.units
  prices =
    List.filled_by(2 * reach + 1, at => nearest + step * (at - reach)).filter(price => price >= 0)
  var pricings = List<Entry>()
  for count in 1..=most_lines {
    for lines in every_division(item.quantity, count, prices, rates) {
      if not is_within_bounds(lines, nearest, rules.rounding) { continue }
      for direction in [Round.floor, :ceiling] {
        discount = rates.pretax_amount(item.discount(), direction)
        amounts = lines.map(line => line.amount(mode).units)
        weights = if discount == 0 { amounts.map(_ => 1) } else { amounts }
        shares = discount.split_by_weights(weights) else continue
        pricing = Entry {
          item,
          lines: List.filled_by(count, at => Line { ..lines[at], discount: shares[at] }),
        }

        if pricing.is_faithful(rules) { pricings.push(pricing) }
      }
    }
  }

  pricings
}

// README.md's order of preference: splits, then centavos moved, then distance from the nearest
// price.
fn cost_of(entries: [Entry], rules: Rules) -> (Int, Money, UnitPrice) {
  (
    entries.sum(each => each.lines.size - 1),
    entries.sum(each => (each.charge(rules.rounding).gross() - each.item.paid()).abs()),
    entries.sum(
      each => each.lines.sum(line => (line.unit_price - nearest_price(each.item, rules)).abs())
    ),
  )
}

// Returns the best of all the conversions that come to the invoice's total.
fn best_match(invoice: Invoice, rules: Rules, most_lines: Int) -> List<Entry>? {
  var unpacked = items.unpack(invoice, rules)
  discounts.spread(edit unpacked, invoice, rules)
  var conversions: List<List<Entry>> = [[]]
  for item in unpacked {
    // Pricings that are charged the same can stand in for each other, so only the best is kept.
    var best = Map<new_system.Totals, Entry>()
    for pricing in every_pricing(item, rules, most_lines) {
      edit kept = best.get_or_insert(pricing.charge(rules.rounding), pricing)
      if cost_of([pricing], rules) < cost_of([kept], rules) { kept = pricing }
    }

    conversions = conversions.flat_map(start => best.values().map(pricing => start + [pricing]))
  }

  conversions.retain(entries => entry.recalculate(entries, rules.rounding).gross() == invoice.total)
  conversions.min_by(entries => cost_of(entries, rules))
}

const usual_rates: List<Rates> = [
  Rates { iva: 0.16 },
  Rates { iva: 0 },
  Rates { iva: 0, ieps: 0.08 },
  Rates { iva: 0.08, ieps: 0.03 },
  Rates { iva: 0.16, ieps: 0.265 },
  Rates { iva: 0.16, ieps: 1.6 },
]

// How large an invoice brute force can manage. `price_steps` bounds the allowed change in a price.
data Scope {
  most_lines: Int,
  quantity: Int,
  price_steps: Int,
  old_lines: Int,
  is_weighed: Bool = false,
}

// Returns a quantity of up to `most`. Of weighed ones, most have a fraction and some are tiny.
fn draw_quantity(edit rng: random.Rng, most: Int, is_weighed: Bool) -> Quantity {
  whole = Measure(1 + rng.below(most))
  if not is_weighed { return whole }
  match rng.below(8) {
    0 => whole
    1 => Measure.units(1 + rng.below(20))
    2 => whole - 0.5
    else => whole - Measure.units(rng.below(1000))
  }
}

// A and B have the same rates, so they're pooled. AC is a bundle.
fn draw_rules(edit rng: random.Rng, tax: TaxRounding, scope: Scope) -> Rules {
  pooled = usual_rates[rng.below(usual_rates.size)]
  other = usual_rates[rng.below(usual_rates.size)]
  var catalog = Map<Text, Parts>()
  for (sku, rates) in [("A", pooled), ("B", pooled), ("C", other)] {
    quantity_decimals = if scope.is_weighed { 3 } else { 0 }
    product = Product { sku, rates, is_discountable: sku != "B", quantity_decimals }
    catalog[sku] = [Part { product, quantity: 1, weight: 1 + rng.below(9) }]
  }

  catalog["AC"] = catalog["A"] + catalog["C"]
  if scope.is_weighed { catalog["AC"][0].quantity = draw_quantity(edit rng, 1, true) }
  mode = Round.all[rng.below(Round.all.size)]
  rounding = Rounding { mode, price_decimals: [2, 2, 2, 3, 3, 4, 5, 6][rng.below(8)], tax }
  unit_price = UnitPrice.units(rng.below((scope.price_steps + 1) * rounding.price_step().units))
  Rules {
    rounding,
    allowed: Allowed { unit_price, line_total: Money.units(rng.below(4)) },
    catalog,
  }
}

fn draw_line(edit rng: random.Rng, sku: Str, scope: Scope) -> old_system.Line {
  var line = old_system.Line {
    sku,
    quantity: draw_quantity(edit rng, scope.quantity, scope.is_weighed and sku != "AC"),
    price: Money.units(rng.below(if rng.below(8) == 0 { 5 } else { 50_000 })),
    free: rng.below(10) == 0,
  }

  if scope.is_weighed and rng.below(4) == 0 {
    line.amount = Money.units((line.price.units * line.quantity.units + 999 * rng.below(2)) / 1000)
  }

  line
}

fn draw_invoice(edit rng: random.Rng, rules: Rules, scope: Scope) -> Invoice {
  lines = List.filled_by(1 + rng.below(scope.old_lines), at => {
    sku = ["A", "B", "C", "AC"][rng.below(if at == 0 { 4 } else { 3 })]
    draw_line(edit rng, sku, scope)
  })

  unpacked = items.unpack(invoice_of(lines), rules)
  room = unpacked.filter(item => item.product.is_discountable).sum(item => item.paid())
  amount = if rng.below(2) == 0 { 0 } else { rng.below(room.units + 1) }
  invoice_of(lines, [Discount { name: "a", amount: Money.units(amount) }])
}

// Drawing from a seed spreads the prices evenly, where generated ones would mostly be tiny.
fn compare_with_brute_force(seed: u32, counted: Scope) {
  var rng = random.new(seed)
  for (tax, is_weighed) in TaxRounding.all.flat_map(tax => [(tax, false), (tax, true)]) {
    scope = Scope { ..counted, is_weighed }
    rules = draw_rules(edit rng, tax, scope)
    invoice = draw_invoice(edit rng, rules, scope)
    least = best_match(invoice, rules, scope.most_lines).map(best => cost_of(best, rules))
    found = conversion.convert(invoice, rules) catch refusal {
      expect least is none and refusal is :no_match(_) | :no_price(..) | :not_at_nothing(..)
      continue
    }

    if found.all(each => each.lines.size <= scope.most_lines) {
      expect least == cost_of(found, rules)
    } else if least is some(cost) {
      expect cost_of(found, rules) <= cost  // It used more lines than brute force tried.
    }
  }
}

test "an invoice gets its best match, and is set aside only if it has none" (seed: u32) {
  set_time_limit(120s)
  compare_with_brute_force(seed, Scope { most_lines: 3, quantity: 8, price_steps: 2, old_lines: 3 })
}

test "the same holds for up to 50 units on two lines" (seed: u32) {
  set_time_limit(120s)
  compare_with_brute_force(seed, Scope {
    most_lines: 2,
    quantity: 50,
    price_steps: 2,
    old_lines: 2,
  })
}

test "the same holds for prices beyond the bounds on a split line" (seed: u32) {
  set_time_limit(120s)
  compare_with_brute_force(seed, Scope {
    most_lines: 2,
    quantity: 4,
    price_steps: 12,
    old_lines: 2,
  })
}

test "the same holds for larger pools, quantities and price changes, unsplit" (seed: u32) {
  set_time_limit(120s)
  compare_with_brute_force(seed, Scope {
    most_lines: 1,
    quantity: 200,
    price_steps: 300,
    old_lines: 4,
  })
}

// Whole invoices seldom need an unusual split, since another line can take up the centavo.
test "a line is offered at every total that it can reach, at the least cost" (seed: u32) {
  set_time_limit(120s)
  compare_one_line(seed, Scope { most_lines: 3, quantity: 6, price_steps: 5, old_lines: 1 })
}

test "so is a weighed line" (seed: u32) {
  set_time_limit(120s)
  compare_one_line(seed, Scope {
    most_lines: 3,
    quantity: 6,
    price_steps: 5,
    old_lines: 1,
    is_weighed: true,
  })
}

fn compare_one_line(seed: u32, scope: Scope) {
  var rng = random.new(seed)
  rules = draw_rules(edit rng, :per_line, scope)
  invoice = draw_invoice(edit rng, rules, scope)
  var unpacked = items.unpack(invoice, rules)
  discounts.spread(edit unpacked, invoice, rules)
  item = unpacked[0]
  offered = candidates.for_item(item, rules).map(way => Entry { item, lines: way.lines })
  expect least_costs(offered, rules)
    == least_costs(every_pricing(item, rules, scope.most_lines), rules)
}

fn least_costs(pricings: [Entry], rules: Rules) -> Map<Money, (Int, Money, UnitPrice)> {
  var by_total = Map<Money, (Int, Money, UnitPrice)>()
  for pricing in pricings {
    cost = cost_of([pricing], rules)
    edit least = by_total.get_or_insert(pricing.charge(rules.rounding).gross(), cost)
    if cost < least { least = cost }
  }

  by_total
}

test "a long pool is matched, though its lines' rounding adds up to over five pesos" {
  var rules = example_rules()
  rules.rounding.tax = :per_invoice
  expect conversion.convert(invoice_of(List.filled(1500, sold(1, "JABON", 99))), rules) succeeds
}

test "one pool can make up what another is far short of" {
  var rules = example_rules()
  rules.rounding.tax = :per_invoice
  rules.allowed.unit_price = 0

  // The soap comes to 9899.44, and the chips to 127.56.
  lines = List.filled(100, sold(1, "JABON", 99)) + List.filled(127, sold(1, "PAPAS", 1))
  expect conversion.convert(invoice_of(lines), rules) succeeds
  expect conversion.convert(invoice_of(lines[2..]), rules) fails :no_match(_)
}
