import ./samples { allowing, describe, first_parts, soap }

test "of two large parts, either may have the fraction" {
  prices = Prices.of(soap(200.5, 2325.80), allowing(0.01, 0))
  (least, most) = prices.unrounded(200.5, 2006, 2006, line_count: 2)
  var pairs = List<Text>()
  Splits.of(200.5, prices).each_large_pair(200.5, least, most, prices, (first, second) => {
    pairs.push(describe([first, second]))
  })

  expect pairs.has("100.5 x 10, 100 x 10.01") and pairs.has("101 x 10, 99.5 x 10.01")
}

test "the fraction doesn't crowd out the whole parts of a split in three" {
  splits = Splits.of(60.5, Prices.of(soap(60.5, 116), allowing(0.02, 0)))
  expect splits.small_parts.size == 250 and splits.paired_parts.size == 250
}

test "up to 50 units are divided in every way" {
  quantity = Measure(each(1..51)) + Measure.units(each(0, 1, 999))
  prices = Prices.of(soap(quantity, 116), allowing(0.000001, 0, decimals: 6))
  splits = Splits.of(quantity, prices)

  // Of any two parts, one has at most half of the units. Three prices are allowed.
  for count in first_parts(quantity).filter(part => 2 * part <= quantity) {
    for steps in -1..=1 {
      amount = prices.line(count, prices.nearest + UnitPrice.units(steps)).amount(:half_up)
      expect splits.small_parts.any(
        part => part.quantity == count and part.amount(:half_up) == amount
      )
    }
  }
}
