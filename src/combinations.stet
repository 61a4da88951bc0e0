// Picks one choice from each of several lists, and finds the cheapest picks for each sum of their
// offsets. This is the usual dynamic program for a multiple-choice knapsack.
import ./cost { Cost }

// `offset` is how many centavos this choice is above its aim.
pub data Choice { offset: Int, cost: Cost }

// The running sum is kept this close to 0, so that time and memory grow in proportion to the number
// of lists, and not with its square.
const max_running_offset = 500

pub type Combinations {
  steps: List<Step>,
  low: Int,            // the sum that costs[0] is for
  costs: List<Cost?>,  // the least cost of each sum, or none if it can't be reached
}
  claim -max_running_offset <= @low <= 0 and @costs.size == 1 - 2 * @low

// For each running sum from `low` up, `picks` has the choice that reached it most cheaply.
data Step { offsets: List<Int>, low: Int, picks: List<u16> }

pub spec fn Combinations.reaches(self, sum: Int) -> Bool { @costs.get(sum - @low) is some(some(_)) }

// Whether one choice from each list can add up to `sum`, without straying over five pesos on the
// way.
pub spec fn is_possible(lists: [List<Choice>], sum: Int) -> Bool {
  claim if result { sum.abs() <= 500 }

  last = lists.last() else return sum == 0
  sum.abs() <= 500
    and any choice in last { is_possible(lists[..lists.size - 1], sum - choice.offset) }
}

pub fn Combinations.of(lists: [List<Choice>]) -> Combinations {
  // No sum is overlooked.
  claim every sum: Int {
    if is_possible(lists, sum) { result.reaches(sum) }
  }

  var combinations = Combinations { steps: [], low: 0, costs: [Cost {}] }
  for choices in lists { combinations.add(choices) }

  combinations
}

fn Combinations.add(edit self, choices: [Choice]) {
  claim every sum in -500..=500 {
    every choice in choices {
      if (old self).reaches(sum - choice.offset) { @reaches(sum) }
    }
  }

  offsets = choices.map(choice => choice.offset)
  widest = offsets.map(offset => offset.abs()).max() else 0
  low = max(@low - widest, -max_running_offset)
  var costs = List<Cost?>.filled(1 - 2 * low, none), picks = List.filled(1 - 2 * low, u16(0))
  for from, reached in @costs {
    invariant every done in 0..from {
      if @costs[done] is not none { has_moves(costs, @low + done - low, choices) }
    }

    so_far = reached else continue
    spec earlier = costs
    for pick, choice in choices {
      invariant costs.size == earlier.size and every at, cost in earlier {
        if cost is not none { costs[at] is not none }
      }

      invariant has_moves(costs, @low + from - low, choices[..pick])

      to = @low + from + choice.offset - low
      if not (0 <= to < costs.size) { continue }
      cost = so_far.plus(choice.cost)
      if costs[to] is some(best) and best <= cost { continue }
      costs[to] = cost
      picks[to] = u16(pick)
    }
  }

  @steps.push(Step { offsets, low, picks })
  @low = low
  @costs = costs
}

// Whether each place in `costs` that a choice leads to from `start` has been reached.
spec fn has_moves(costs: [Cost?], start: Int, choices: [Choice]) -> Bool {
  every choice in choices { costs.get(start + choice.offset) is not some(none) }
}

// Returns each sum that can be reached, with its least cost.
pub fn Combinations.sums(self) -> List<Choice> {
  claim every sum: Int {
    if @reaches(sum) {
      any choice in result { choice.offset == sum }
    }
  }

  var sums = List<Choice>()
  for at, reached in @costs {
    if reached is some(cost) { sums.push(Choice { offset: @low + at, cost }) }
  }

  sums
}

// Returns the index to pick from each list, or none if no picks add up to `sum`.
pub fn Combinations.picks_for(self, sum: Int) -> List<Size>? {
  claim (result is not none) == @reaches(sum)

  if @costs.get(sum - @low) is not some(some(_)) { return none }

  var picks = List<Size>(), left = sum
  for step in reverse @steps {
    pick = step.picks[left - step.low]
    picks.push(pick)
    left -= step.offsets[pick]
  }

  picks.reverse()
  picks
}
