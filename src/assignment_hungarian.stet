// The Hungarian method, which takes about n³ steps for n performers.
part of assignment

// The cheapest known way to free a performer: move them to `place`, which is either the place being
// filled or the one that `after` leaves. `excess` is how far that pair's cost is above its prices.
data Route { excess: Int, place: Size, after: Size? }

type Search { place_of: List<Size?>, place_prices: List<Int>, performer_prices: List<Int> }

fn search(costs: Costs) -> Priced {
  var state = Search {
    place_of: List.filled(costs.size, none),
    place_prices: List.filled(costs.size, 0),
    performer_prices: List.filled(costs.size, 0),
  }

  for place in 0..costs.size { state.fill(costs, place) }

  Priced {
    place_of: state.place_of.map(place => place else panic("there's a place for each performer")),
    place_prices: state.place_prices,
    performer_prices: state.performer_prices,
  }
}

// Fills one more place, by the cheapest chain of moves that ends at a performer who has none.
fn Search.fill(edit self, costs: Costs, empty_place: Size) {
  var routes: List<Route?> = List.filled(costs.size, none)
  var is_reached = List.filled(costs.size, false)
  var reached = Shortage { places: [], performers: [] }
  var place = empty_place
  loop {
    reached.places.push(place)
    var nearest: Size? = none, least_excess = 0
    for performer, cost in costs[place] {
      if is_reached[performer] { continue }
      if cost is some(amount) {
        excess = amount - @place_prices[place] - @performer_prices[performer]
        is_better = if routes[performer] is some(known) { excess < known.excess } else { true }
        if is_better {
          routes[performer] = Route { excess, place, after: reached.performers.last() }
        }
      }

      if routes[performer] is some(route) and (nearest is none or route.excess < least_excess) {
        nearest = performer
        least_excess = route.excess
      }
    }

    next = nearest else fail reached
    @shift_prices(reached, least_excess)
    for edit route in routes {
      if edit route is some(known) { known.excess -= least_excess }
    }

    place = @place_of[next] else return @move_along(routes, next)
    is_reached[next] = true
    reached.performers.push(next)
  }
}

// Pairs that have been reached keep their total price, and the routes out of them get cheaper.
fn Search.shift_prices(edit self, reached: Shortage, amount: Int) {
  for place in reached.places { @place_prices[place] += amount }
  for performer in reached.performers { @performer_prices[performer] -= amount }
}

fn Search.move_along(edit self, routes: [Route?], last: Size) {
  var moving: Size? = last
  while moving is some(performer) {
    route = routes[performer] else panic("a performer is reached by a route")
    @place_of[performer] = route.place
    moving = route.after
  }
}
