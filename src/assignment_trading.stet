// Trades cost for a smaller penalty, where there are too many near ties for the exact search.
//
// This is branch and bound with Lagrangian relaxation. Cost and penalty are weighed into one score,
// and the deal with the least score limits how good any other can be. That isn't proved, so
// `small_penalty_within` checks the answer.
part of assignment

// Each split of this search is counted as n² steps for n performers.
const steps_for_trading = 200_000

// Returns the best assignment that's found in a short search of those that cost at most
// `max_total`.
fn small_penalty_within(
  costs: Costs,
  penalties: Costs,
  least: Priced,
  max_total: Int,
  evenness_unit: Size,
) -> List<Size> {
  proved require is_priced_exactly(costs, least)
  claim if succeeds {
    is_allowed(costs, result) and total_cost(costs, result) <= max_total
  }

  claim if succeeds {
    every other: List<Size> {
      if is_allowed(costs, other)
          and total_cost(costs, other) <= total_cost(costs, least.place_of) {
        total_cost(penalties, result) <= total_cost(penalties, other)
      }
    }
  }

  allowance = max_total - add_up(costs, least.place_of)
  plain = by_penalty_then_cost(near_price(costs, costs, least, 0), penalties, evenness_unit)
  traded = trade(costs, penalties, least, allowance, evenness_unit)

  // Trading takes no care to share the cost, so undo the swaps that gained nothing, and then even
  // out the rest.
  wanted = with_swaps_from(costs, penalties, max_total, evenness_unit, traded, plain)
  choices = no_more_penalised(near_price(costs, costs, least, allowance), penalties, wanted)
  wanted_total = add_up(choices, checked_search(choices).place_of)
  if wanted_total > max_total { panic("trading went over the limit") }
  evenest = cheapest_within(choices, max_total - wanted_total, evenness_unit)
  if add_up(penalties, evenest) > add_up(penalties, plain) { panic("trading raised the penalty") }
  evenest
}

// Rules out the pairs that would give a performer a larger penalty than `place_of` does.
fn no_more_penalised(costs: Costs, penalties: Costs, place_of: [Size]) -> Costs {
  claim is_narrowed(result, costs)

  map_pairs(costs, (place, performer, cost) => {
    most = amount(penalties, place_of[performer], performer)
    if amount(penalties, place, performer) > most { none } else { some(cost) }
  })
}

// An assignment with its totals.
data Deal { place_of: List<Size>, cost: Int, penalty: Int }

fn Deal.new(costs: Costs, penalties: Costs, place_of: [Size]) -> Deal {
  Deal { place_of, cost: add_up(costs, place_of), penalty: add_up(penalties, place_of) }
}

// How much a unit of cost and a unit of penalty each count for.
data Weights { cost: Int, penalty: Int }

fn Weights.score(self, cost: Int, penalty: Int) -> Int { @cost * cost + @penalty * penalty }

fn Weights.scores(self, costs: Costs, penalties: Costs) -> Costs {
  map_pairs(costs, (place, performer, cost) => {
    some(@score(cost, amount(penalties, place, performer)))
  })
}

fn Weights.best_deal(self, costs: Costs, penalties: Costs) -> Deal {
  Deal(costs, penalties, search(@scores(costs, penalties)).place_of)
}

// It works on each pair's excess, so a deal's cost is how much dearer it is than the cheapest.
// `best` has the least penalty, and then the least cost, of the deals found within `allowance`.
type Trader {
  penalties: read Costs,
  allowance: Size,
  evenness_unit: Size,
  best: Deal,
  splits_left: Size,
}

// Returns the assignment with the least penalty that it finds within `allowance` of the cheapest.
fn trade(
  costs: Costs,
  penalties: Costs,
  least: Priced,
  allowance: Size,
  evenness_unit: Size,
) -> List<Size> {
  // Counting just what each pair costs above its prices keeps the scores from overflowing.
  excesses = map_pairs(costs, (place, performer, cost) => {
    excess = cost - least.price(place, performer)
    if excess > allowance { none } else { some(excess) }
  })

  var trader = Trader {
    penalties,
    allowance,
    evenness_unit,
    best: Deal(excesses, penalties, least.place_of),
    splits_left: steps_for_trading / max(costs.size, 1).pow(2),
  }

  trader.explore(excesses)
  trader.best.place_of
}

fn Trader.explore(edit self, excesses: Costs) fails Shortage {
  var cheap = Deal(excesses, @penalties, search(excesses).place_of)
  if cheap.cost > @allowance { return }

  penalty_first = Weights { cost: 1, penalty: @allowance + 1 }
  var dear = penalty_first.best_deal(excesses, @penalties)
  if dear.cost <= @allowance { return @consider(dear) }

  weights = @close_in(excesses, edit cheap, edit dear)
  between =
    with_swaps_from(excesses, @penalties, @allowance, @evenness_unit, cheap.place_of, dear.place_of)
  @consider(Deal(excesses, @penalties, between))

  // A better deal has a smaller penalty, or the same one for less, so it can't score above this.
  max_score =
    max(weights.score(@allowance, @best.penalty - 1), weights.score(@best.cost - 1, @best.penalty))
  score_allowance = max_score - weights.score(cheap.cost, cheap.penalty)
  if score_allowance < 0 or @splits_left == 0 { return }

  @splits_left -= 1
  scores = weights.scores(excesses, @penalties)
  hopeful = near_price(excesses, scores, checked_search(scores), score_allowance)
  performer = first_to_gain(@penalties, cheap.place_of, dear.place_of)
  for is_used in [true, false] {
    @explore(with_pair(hopeful, dear.place_of[performer], performer, is_used))
  }
}

// Moves two deals toward the allowance from either side, until there are weights by which they both
// have the least score. Returns those weights.
fn Trader.close_in(self, excesses: Costs, edit cheap: Deal, edit dear: Deal) -> Weights {
  loop {
    weights = Weights { cost: cheap.penalty - dear.penalty, penalty: dear.cost - cheap.cost }
    found = weights.best_deal(excesses, @penalties)
    if weights.score(found.cost, found.penalty) == weights.score(cheap.cost, cheap.penalty) {
      return weights
    }

    if found.cost <= @allowance { cheap = found } else { dear = found }
  }
}

fn Trader.consider(edit self, take deal: Deal) {
  if (deal.penalty, deal.cost) < (@best.penalty, @best.cost) { @best = deal }
}

// Two assignments differ by rings of performers who swap places. This takes each ring from `other`
// that leaves `place_of` within `max_total`, and no worse.
fn with_swaps_from(
  costs: Costs,
  penalties: Costs,
  max_total: Int,
  evenness_unit: Size,
  take place_of: List<Size>,
  other: [Size],
) -> List<Size> {
  var is_tried = List.filled(costs.size, false)
  for first in 0..costs.size {
    if is_tried[first] or place_of[first] == other[first] { continue }

    var swapped = copy place_of, performer: Size = first
    while not is_tried[performer] {
      is_tried[performer] = true
      swapped[performer] = other[performer]
      performer = place_of.find(other[performer]) else panic("every place has a performer")
    }

    if add_up(costs, swapped) <= max_total
        and drawbacks(costs, penalties, evenness_unit, swapped)
          <= drawbacks(costs, penalties, evenness_unit, place_of) {
      place_of = swapped
    }
  }

  place_of
}
