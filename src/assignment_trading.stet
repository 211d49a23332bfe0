// Trades cost for a smaller penalty, where there are too many near ties to try them all.
//
// This is branch and bound with Lagrangian relaxation. Cost and penalty are weighed into one score,
// and the deal with the least score limits how good any other can be. None of it is proved, so the
// caller checks the answer.
part of assignment

// Each split of this search is counted as n² steps for n performers.
const steps_for_trading = 200_000

// An assignment with its totals.
data Deal { place_of: List<Size>, cost: Int, penalty: Int }

fn Deal.new(costs: Costs, penalties: Costs, place_of: [Size]) -> Deal {
  Deal { place_of, cost: add_up(costs, place_of), penalty: add_up(penalties, place_of) }
}

// How much a unit of cost and a unit of penalty each count for.
data Weights { cost: Int, penalty: Int }

fn Weights.score(self, cost: Int, penalty: Int) -> Int { @cost * cost + @penalty * penalty }

fn Weights.scores(self, costs: Costs, penalties: Costs) -> Costs {
  map_pairs(costs, (place, performer, cost) => {
    some(@score(cost, amount(penalties, place, performer)))
  })
}

fn Weights.best_deal(self, costs: Costs, penalties: Costs) -> Deal {
  Deal(costs, penalties, search(@scores(costs, penalties)).place_of)
}

// `best` has the least penalty, and then the least cost, of the deals found within `limit`.
type Trader { penalties: read Costs, limit: Size, grain: Size, best: Deal, splits_left: Size }

// Returns the assignment with the least penalty that it finds within `allowance` of the cheapest.
fn trade(
  costs: Costs,
  penalties: Costs,
  least: Priced,
  allowance: Size,
  grain: Size,
) -> List<Size> {
  // Counting just what each pair costs above its prices keeps the scores from overflowing.
  extras = map_pairs(costs, (place, performer, cost) => {
    extra = cost - least.price(place, performer)
    if extra > allowance { none } else { some(extra) }
  })

  var trader = Trader {
    penalties,
    limit: allowance,
    grain,
    best: Deal(extras, penalties, least.place_of),
    splits_left: steps_for_trading / max(costs.size, 1).pow(2),
  }

  trader.explore(extras)
  trader.best.place_of
}

fn Trader.explore(edit self, costs: Costs) fails Shortage {
  var cheap = Deal(costs, @penalties, search(costs).place_of)
  if cheap.cost > @limit { return }

  penalty_first = Weights { cost: 1, penalty: @limit + 1 }
  var dear = penalty_first.best_deal(costs, @penalties)
  if dear.cost <= @limit { return @consider(dear) }

  weights = @close_in(costs, edit cheap, edit dear)
  between = with_swaps_from(costs, @penalties, @limit, @grain, cheap.place_of, dear.place_of)
  @consider(Deal(costs, @penalties, between))

  // A better deal has a smaller penalty, or the same one for less, so it can't score above this.
  most_score =
    max(weights.score(@limit, @best.penalty - 1), weights.score(@best.cost - 1, @best.penalty))
  slack = most_score - weights.score(cheap.cost, cheap.penalty)
  if slack < 0 or @splits_left == 0 { return }

  @splits_left -= 1
  scores = weights.scores(costs, @penalties)
  hopeful = near_price(costs, scores, checked_search(scores), slack)
  performer = first_to_gain(@penalties, cheap.place_of, dear.place_of)
  for is_used in [true, false] {
    @explore(with_pair(hopeful, dear.place_of[performer], performer, is_used))
  }
}

// Moves two deals toward the limit from either side, until there are weights by which they both
// have the least score. Returns those weights.
fn Trader.close_in(self, costs: Costs, edit cheap: Deal, edit dear: Deal) -> Weights {
  loop {
    weights = Weights { cost: cheap.penalty - dear.penalty, penalty: dear.cost - cheap.cost }
    found = weights.best_deal(costs, @penalties)
    if weights.score(found.cost, found.penalty) == weights.score(cheap.cost, cheap.penalty) {
      return weights
    }

    if found.cost <= @limit { cheap = found } else { dear = found }
  }
}

fn Trader.consider(edit self, take deal: Deal) {
  if (deal.penalty, deal.cost) < (@best.penalty, @best.cost) { @best = deal }
}

// Two assignments differ by rings of performers who swap places. This takes each ring from `other`
// that leaves `place_of` within `limit`, and no worse.
fn with_swaps_from(
  costs: Costs,
  penalties: Costs,
  limit: Int,
  grain: Size,
  take place_of: List<Size>,
  other: [Size],
) -> List<Size> {
  var is_tried = List.filled(costs.size, false)
  for first in 0..costs.size {
    if is_tried[first] or place_of[first] == other[first] { continue }

    var swapped = copy place_of, performer: Size = first
    while not is_tried[performer] {
      is_tried[performer] = true
      swapped[performer] = other[performer]
      performer = place_of.find(other[performer]) else panic("every place has a performer")
    }

    if add_up(costs, swapped) <= limit
        and drawbacks(costs, penalties, grain, swapped)
          <= drawbacks(costs, penalties, grain, place_of) {
      place_of = swapped
    }
  }

  place_of
}
