import ./money { Money }

type Small = Int where -4 <= it <= 4
type Offer = List<(Small, Bool)> where it.size <= 4
type Offers = List<Offer> where it.size <= 5

fn Choice.plus(self, other: Choice) -> Choice {
  Choice { offset: @offset + other.offset, cost: @cost.plus(other.cost) }
}

test "the picks are as cheap as the best of every combination" (offers: Offers, sum: Small) {
  lists = offers.map(offer => offer.map(((offset, is_split)) => {
    cost = Cost { splits: if is_split { 1 } else { 0 }, moved: Money.units(offset.abs()) }
    Choice { offset, cost }
  }))

  var ways: List<Choice> = [Choice { offset: 0, cost: Cost {} }]
  for choices in lists {
    ways = ways.flat_map(way => choices.map(choice => way.plus(choice)))
  }

  best = ways.filter(way => way.offset == sum).min_by(way => way.cost)

  combinations = Combinations.of(lists)
  expect combinations.sums().filter(way => way.offset == sum).first() == best
  picks = combinations.picks_for(sum) else {
    expect best is none
    return
  }

  var picked = Choice { offset: 0, cost: Cost {} }
  for at, choices in lists { picked = picked.plus(choices[picks[at]]) }
  expect best == picked
}

test "the running sum may stray by five pesos and no more" {
  sign = each(-1, 1)
  distance = each(500, 501)
  there: List<Choice> = [Choice { offset: sign * distance, cost: Cost {} }]
  back: List<Choice> = [Choice { offset: -sign * distance, cost: Cost {} }]
  expect (Combinations.of([there, back]).picks_for(0) is none) == (distance == 501)
}
