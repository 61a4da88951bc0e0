import ./samples { allowing, describe, first_parts, soap }

// Describes the candidates that have this many lines, in order of their totals.
fn ways(item: Item, rules: Rules, lines: Int = 1) -> List<Text> {
  for_item(item, rules)
    .filter(way => way.lines.size == lines)
    .sorted_by(way => way.charge.gross())
    .map(way => "{describe(way.lines)} = {way.charge.gross()}")
}

test "both limits bound the prices that are tried" {
  expect ways(soap(1, 99), allowing(1, 0.01)) == ["1 x 85.34 = 98.99", "1 x 85.35 = 99.01"]
  expect ways(soap(1, 99), allowing(0.009, 1)) == ["1 x 85.34 = 98.99"]
  expect ways(soap(1, 99), allowing(1, 0)).is_empty()
}

test "more decimals let a single line reach its total" {
  expect ways(soap(100, 1000), allowing(0.02, 0)).is_empty()
  expect ways(soap(100, 1000), allowing(0.02, 0, decimals: 4)) == ["100 x 8.6207 = 1000.00"]
  expect ways(soap(1, 100), allowing(0.02, 0, decimals: 6)) == ["1 x 86.206897 = 100.00"]
}

test "a price at the very edge of the limit is found" {
  expect ways(soap(1, 99), allowing(0.000172, 0.01, decimals: 6))
    == ["1 x 85.344828 = 98.99", "1 x 85.345 = 99.01"]
}

test "a discount loses its tax, and may be rounded either way" {
  expect ways(soap(1, 116, 11.60), allowing(0, 0.05)) == ["1 x 100 - 10.00 = 104.40"]
  expect ways(soap(1, 116, 10), allowing(0, 0.05))
    == ["1 x 100 - 8.63 = 105.99", "1 x 100 - 8.62 = 106.00"]
}

test "what cost nothing keeps its price and is discounted in full" {
  item = each(Item { ..soap(100, 1000), is_free: true }, soap(100, 1000, 1000))
  expect ways(item, allowing(1, 1)) == ["100 x 8.62 - 862.00 = 0.00"]
}

test "what was paid for never becomes free" {
  expect ways(soap(1, 0.01), allowing(1, 0.01)) == ["1 x 0.01 = 0.01", "1 x 0.02 = 0.02"]
}

test "a split makes up what rounding the price lost" {
  expect ways(soap(30, 300), allowing(0.02, 0), lines: 2) == ["28 x 8.62, 2 x 8.63 = 300.00"]
  expect ways(soap(100, 1000, 116), allowing(0.02, 0), lines: 2)
    == ["93 x 8.62 - 92.99, 7 x 8.63 - 7.01 = 884.00"]
}

test "a split can use the last decimal of a price" {
  expect ways(soap(1_000_000, 10_000_000), allowing(0.000001, 0, decimals: 6), lines: 2)
    == ["355000 x 8.620689, 645000 x 8.62069 = 10000000.00"]
}

test "a split at one price reaches a total that one line skips" {
  expect ways(soap(2, 99), allowing(0, 0)).is_empty()
  expect ways(soap(2, 99), allowing(0, 0), lines: 2) == ["1 x 42.67, 1 x 42.67 = 99.00"]
}

test "three lines reach a total that's out of reach of two" {
  expect ways(soap(100, 1000), allowing(0.02, 0), lines: 2).is_empty()
  expect ways(soap(100, 1000), allowing(0.02, 0), lines: 3)
    == ["86 x 8.62, 7 x 8.62, 7 x 8.63 = 1000.00"]
}

// The comparison with brute force, in search.tests, found the next five cases.
fn with_ieps(take item: Item, ieps: new_system.Rate) -> Item {
  item.product.rates.ieps = ieps
  item
}

fn rounded(take rules: Rules, mode: Round) -> Rules {
  rules.rounding.mode = mode
  rules
}

test "of the prices that give one total, the nearest is taken" {
  expect ways(soap(1, 116), allowing(0.02, 0.01, decimals: 4))
    == ["1 x 99.9949 = 115.99", "1 x 100 = 116.00", "1 x 100.005 = 116.01"]
}

test "a split is found though all of its taxes round the same way" {
  rules = rounded(allowing(0, 0), :up)
  expect ways(with_ieps(soap(9, 152.73), 0.265), rules, lines: 3)
    == ["3 x 11.56, 3 x 11.56, 3 x 11.56 = 152.73"]
}

test "a split is found where the two prices are less than a centavo apart" {
  expect ways(with_ieps(soap(4, 23.96), 0.265), allowing(0.001, 0, decimals: 3), lines: 2)
    == ["2 x 4.082, 2 x 4.083 = 23.96"]
}

test "three lines can also take up a centavo for another line" {
  rules = rounded(allowing(0.01, 0.01), :down)
  expect ways(with_ieps(soap(8, 278.40), 1.6), rules, lines: 3)
    .has("4 x 11.54, 2 x 11.54, 2 x 11.54 = 278.41")
}

test "a tie for a discount's odd centavo is tried each way" {
  rules = rounded(allowing(0, 0), :up)
  expect ways(with_ieps(soap(6, 212.04, 129.84), 0.265), rules, lines: 3)
    == ["1 x 24.08 - 14.75, 1 x 24.08 - 14.75, 4 x 24.08 - 58.98 = 82.20"]
}

test "the third line may have the higher price" {
  expect ways(soap(40, 882), allowing(0.01, 0), lines: 3)
    == ["5 x 19, 34 x 19.01, 1 x 19.01 = 882.00"]
}

test "a large quantity is split in three at prices less than a centavo apart" {
  expect ways(with_ieps(soap(1200, 9831), 1.6), allowing(0.0001, 0, decimals: 4), lines: 3)
    == ["585 x 2.7163, 15 x 2.7163, 600 x 2.7164 = 9831.00"]
}

test "a huge quantity is split at counts that round in different ways" {
  rules = rounded(allowing(0.001, 0, decimals: 3), :half_even)
  expect ways(with_ieps(soap(1_000_000, 50_000), 2), rules, lines: 3).size == 1
}

test "a split can use any allowed price, and not just the next one or whole centavos" {
  expect ways(soap(3, 340.50), allowing(0.005, 0, decimals: 4), lines: 2).size == 1
}

test "three lines can have three prices" {
  expect ways(with_ieps(soap(5, 705.70), 1.6), allowing(0.02, 0), lines: 3).size == 1
  expect ways(soap(500, 14_250), rounded(allowing(0.02, 0), :down), lines: 3).size == 1
}

test "two large parts can use a price at the limit" {
  rules = rounded(allowing(0.0002, 0, decimals: 4), :down)
  expect ways(soap(100, 20_750), rules, lines: 2).size == 1
}

test "a weighed line is split by whole units, and one under 2 never is" {
  expect ways(soap(2.5, 99), allowing(0.02, 0), lines: 2) == ["1.5 x 34.14, 1 x 34.14 = 99.00"]
  expect for_item(soap(each(0.5, 1.5, 1.999), 99), allowing(1, 0)).is_empty()
}

test "a line of under one unit is priced too" {
  expect ways(soap(0.5, 58), allowing(0.02, 0)) == ["0.5 x 100 = 58.00"]
}

test "whatever the rules allow, a line moves by up to 0.50" {
  totals = for_item(soap(24, 240), allowing(100, 100)).map(way => way.charge.gross())
  expect totals.size == 101 and totals.min() == 239.50 and totals.max() == 240.50
}

type Few = Int where 1 <= it <= 50
type Grams = Int where 1 <= it <= 999
type Leeway = Int where 0 <= it <= 5

test "with two decimals, every total that one or two lines can reach is found" (
  units: Few,
  grams: Grams?,
  centavos: u16,
  has_ieps: Bool,
  mode: Round,
  price_leeway: Leeway,
  leeway: Leeway,
) {
  var item = soap(Measure(units) - Measure.units(grams else 0), Money.units(Int(centavos) + 1))
  if has_ieps { item.product.rates.ieps = 0.265 }
  var rules = allowing(UnitPrice.units(price_leeway * 10_000), Money.units(leeway))
  rules.rounding.mode = mode

  var fewest_lines = Map<Money, Int>()
  for lines in every_pricing(item, price_leeway) {
    total = new_system.recalculate(lines, rules.rounding).gross()
    if total > 0 and (total - item.listed).abs() <= rules.allowed.line_total {
      fewest_lines[total] = min(fewest_lines.get(total) else 2, lines.size)
    }
  }

  found = for_item(item, rules).filter(way => way.lines.size <= 2)
  expect Map.of(found, way => (way.charge.gross(), Int(way.lines.size))) == fewest_lines
}

fn every_pricing(item: Item, leeway: Int) -> List<List<Line>> {
  rates = item.product.rates
  factor = if rates.ieps == 0 { 11_600 } else { 14_674 }
  nearest = (item.listed.units * 20_000_000 / (factor * item.quantity.units) + 1) / 2
  var whole_lines = List<Line>(), pricings = List<List<Line>>()
  for price in max(nearest - leeway, 0)..=nearest + leeway {
    whole_lines.push(Line {
      quantity: item.quantity,
      unit_price: UnitPrice.units(price * 10_000),
      rates,
    })
  }

  for first in whole_lines {
    pricings.push([first])
    for second in whole_lines {
      for count in first_parts(item.quantity) {
        pricings.push([
          Line { ..first, quantity: count },
          Line { ..second, quantity: item.quantity - count },
        ])
      }
    }
  }

  pricings
}

test "a case of 24 can be matched by itself, at any price up to ten pesos" {
  rules = allowing(0.02, 0)
  for centavos in 1..=1000 {
    expect for_item(soap(24, Money.units(24 * centavos)), rules).size == 1
  }
}
