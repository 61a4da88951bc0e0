import random
import ./money { Money }
import ./samples { example_rules, given, invoice_of, sold }

// Returns the whole discount on each item.
fn spread_over(lines: [old_system.Line], discounts: [Discount]) -> List<Money> {
  invoice = invoice_of(lines, discounts)
  var unpacked = items.unpack(invoice, example_rules())
  spread(edit unpacked, invoice, example_rules())
  unpacked.map(item => item.discount())
}

test "a discount is spread in proportion, to the last centavo" {
  off = Discount { name: "volumen", amount: 1 }
  expect spread_over([sold(1, "JABON", 30), sold(1, "ARROZ", 10)], [off]) == [0.75, 0.25]
  expect spread_over(List.filled(3, sold(1, "JABON", 10)), [off]) == [0.34, 0.33, 0.33]
}

test "free cases and undiscountable products get none, even in a bundle" {
  lines = [given(1, "JABON", 50), sold(1, "CERVEZA", 20), sold(1, "FIESTA", 400)]
  expect spread_over(lines, [Discount { name: "volumen", amount: 8 }]) == [0, 0, 0, 6, 2]
}

test "a discount for certain codes follows the code on the old line" {
  lines = [sold(1, "PAPAS", 40), sold(1, "FIESTA", 400)]
  expect spread_over(lines, [Discount { name: "a", amount: 8, only: ["PAPAS"] }]) == [8, 0, 0, 0]
  expect spread_over(lines, [Discount { name: "a", amount: 8, only: ["FIESTA"] }]) == [0, 0, 6, 2]
  expect spread_over(lines, [
    Discount { name: "a", amount: 8, only: ["PAPAS", "FEISTA"] },
  ]) fails :unknown_sku("FEISTA")
}

test "a later discount is spread over what the earlier ones left" {
  lines = [sold(1, "JABON", 100), sold(1, "ARROZ", 100)]
  discounts = [
    Discount { name: "a", amount: 75, only: ["JABON"] },
    Discount { name: "b", amount: 10 },
  ]
  expect spread_over(lines, discounts) == [77, 8]
}

test "a general discount makes room for a narrower one, whichever is listed first" {
  lines = [sold(1, "JABON", 116), sold(1, "ARROZ", 116)]
  general = Discount { name: "a", amount: 10 }
  soap_only = Discount { name: "b", amount: 116, only: ["JABON"] }
  expect spread_over(lines, [general, soap_only]) == [116, 10]
  expect spread_over(lines, [soap_only, general]) == [116, 10]
}

test "discounts that partly overlap and tie are tried only as listed" {
  lines = [sold(1, "JABON", 10), sold(1, "ARROZ", 10), sold(1, "VASOS", 10)]
  small = Discount { name: "a", amount: 10, only: ["JABON", "ARROZ"] }
  large = Discount { name: "b", amount: 20, only: ["ARROZ", "VASOS"] }
  expect spread_over(lines, [small, large]) fails :discount_too_large("b", 20, 15)
  expect spread_over(lines, [large, small]) == [10, 10, 10]
}

test "an unknown code is refused in the second order too" {
  expect spread_over(
    [sold(1, "JABON", 116), sold(1, "ARROZ", 116)],
    [
      Discount { name: "a", amount: 10 },
      Discount { name: "b", amount: 116, only: ["JABON"] },
      Discount { name: "c", amount: each(0, 1), only: ["ARROZ", "FEISTA"] },
    ],
  ) fails :unknown_sku("FEISTA")
}

test "a discount may use up the lines that qualify, but never spills over" {
  lines = [sold(1, "JABON", 10), sold(1, "CERVEZA", 100)]
  expect spread_over(lines, [Discount { name: "a", amount: 10 }]) == [10, 0]
  expect spread_over(lines, [Discount { name: "a", amount: 0, only: [] }]) == [0, 0]
  expect spread_over(lines, [Discount { name: "a", amount: 10.01 }]) fails :discount_too_large(
    "a",
    10.01,
    10,
  )
  expect spread_over(lines, [
    Discount { name: "a", amount: 1, only: [] },
  ]) fails :discount_too_large("a", 1, 0)
}

const codes: List<Text> = ["JABON", "ARROZ", "VASOS", "CERVEZA", "FIESTA"]

// The amounts are a few centavos, so that ties and discounts that only just fit are common.
fn draw_invoice(edit rng: random.Rng) -> Invoice {
  lines = List.filled_by(2 + rng.below(4), _ => old_system.Line {
    sku: codes[rng.below(codes.size)],
    quantity: 1,
    price: Money.units(4 * rng.below(5)),
    free: rng.below(6) == 0,
  })

  var invoice = invoice_of(lines), left = items.unpack(invoice, example_rules())
  for index in 0..2 + rng.below(3) {
    only: List<Text>? = if rng.below(3) == 0 { none } else { codes.filter(_ => rng.below(2) == 0) }
    invoice.discounts.push(Discount { name: "d{index}", amount: 0, only })

    // Each is made of what some of its items have left, and now and then a centavo more.
    var centavos = if rng.below(8) == 0 { 1 } else { 0 }
    for at, balance in plain_balances(left, invoice, index) {
      taken = balance * rng.below(3) / 2
      left[at].listed -= Money.units(taken)
      centavos += taken
    }

    invoice.discounts[index].amount = Money.units(centavos)
  }

  invoice.discounts.reverse()  // This puts the greediest last, where they may not fit.
  invoice
}

// What each item has left for a discount, worked out from README.md's words alone.
fn plain_balances(unpacked: [Item], invoice: Invoice, index: Int) -> List<Int> {
  unpacked.map(item => {
    code = invoice.lines[item.old_line].sku
    is_covered = (invoice.discounts[index].only else codes).has(code)
    is_eligible = is_covered and not item.is_free and item.product.sku != "CERVEZA"
    if is_eligible { (item.listed - item.discount()).units } else { 0 }
  })
}

fn plain_spread(take unpacked: List<Item>, invoice: Invoice, order: [Int]) -> List<Item> {
  for index in order {
    discount = invoice.discounts[index]
    balances = plain_balances(unpacked, invoice, index)
    room = Money.units(balances.sum())
    if discount.amount > room {
      fail Refusal.discount_too_large(discount.name, discount.amount, room)
    }

    for at, amount in discount.amount.split_by_weights(balances) else [] {
      if amount > 0 { unpacked[at].shares.push(Share { discount: index, amount }) }
    }
  }

  unpacked
}

test "discounts are spread as listed, or else narrowest first, and in no other order" {
  rules = example_rules()
  var rng = random.new(1), second_tries = 0, refusals = 0
  for _ in 0..3000 {
    invoice = draw_invoice(edit rng)
    var unpacked = items.unpack(invoice, rules)
    listed = List.filled_by(invoice.discounts.size, index => index)
    narrowest = listed.sorted_by(index => (plain_balances(unpacked, invoice, index).sum(), index))
    expected = plain_spread(unpacked, invoice, listed) catch _ {
      second_tries += 1
      plain_spread(unpacked, invoice, narrowest) catch refusal {
        refusals += 1
        expect spread(edit unpacked, invoice, rules) fails refusal
        continue
      }
    }

    spread(edit unpacked, invoice, rules)
    expect unpacked == expected
  }

  // Each of the three outcomes was drawn often.
  expect refusals > 100 and second_tries - refusals > 100 and 3000 - second_tries > 100
}
