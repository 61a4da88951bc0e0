import ./money { Money }
import ./samples { example_rules, given, invoice_of, sold }

// Returns the whole discount on each item.
fn spread_over(lines: [old_system.Line], discounts: [Discount]) -> List<Money> {
  invoice = invoice_of(lines, discounts)
  var unpacked = items.unpack(invoice, example_rules())
  spread(edit unpacked, invoice, example_rules())
  unpacked.map(item => item.discount())
}

test "a discount is spread in proportion, to the last centavo" {
  off = Discount { name: "volumen", amount: 1 }
  expect spread_over([sold(1, "JABON", 30), sold(1, "ARROZ", 10)], [off]) == [0.75, 0.25]
  expect spread_over(List.filled(3, sold(1, "JABON", 10)), [off]) == [0.34, 0.33, 0.33]
}

test "free cases and undiscountable products get none, even in a bundle" {
  lines = [given(1, "JABON", 50), sold(1, "CERVEZA", 20), sold(1, "FIESTA", 400)]
  expect spread_over(lines, [Discount { name: "volumen", amount: 8 }]) == [0, 0, 0, 6, 2]
}

test "a discount for certain codes follows the code on the old line" {
  lines = [sold(1, "PAPAS", 40), sold(1, "FIESTA", 400)]
  expect spread_over(lines, [Discount { name: "a", amount: 8, only: ["PAPAS"] }]) == [8, 0, 0, 0]
  expect spread_over(lines, [Discount { name: "a", amount: 8, only: ["FIESTA"] }]) == [0, 0, 6, 2]
  expect spread_over(lines, [
    Discount { name: "a", amount: 8, only: ["PAPAS", "FEISTA"] },
  ]) fails :unknown_sku("FEISTA")
}

test "a later discount is spread over what the earlier ones left" {
  lines = [sold(1, "JABON", 100), sold(1, "ARROZ", 100)]
  discounts = [
    Discount { name: "a", amount: 75, only: ["JABON"] },
    Discount { name: "b", amount: 10 },
  ]
  expect spread_over(lines, discounts) == [77, 8]
}

test "an earlier discount isn't moved to make room for a later one" {
  lines = [sold(1, "JABON", 116), sold(1, "ARROZ", 116)]
  general = Discount { name: "a", amount: 10 }
  soap_only = Discount { name: "b", amount: 116, only: ["JABON"] }
  expect spread_over(lines, [general, soap_only]) fails :discount_too_large("b", 116, 111)
  expect spread_over(lines, [soap_only, general]) == [116, 10]
}

test "a discount may use up the lines that qualify, but never spills over" {
  lines = [sold(1, "JABON", 10), sold(1, "CERVEZA", 100)]
  expect spread_over(lines, [Discount { name: "a", amount: 10 }]) == [10, 0]
  expect spread_over(lines, [Discount { name: "a", amount: 0, only: [] }]) == [0, 0]
  expect spread_over(lines, [Discount { name: "a", amount: 10.01 }]) fails :discount_too_large(
    "a",
    10.01,
    10,
  )
  expect spread_over(lines, [
    Discount { name: "a", amount: 1, only: [] },
  ]) fails :discount_too_large("a", 1, 0)
}
