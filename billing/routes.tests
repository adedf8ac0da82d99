type Small = Int where 0 <= it < 4
type Step = set(Small, Small, Small) | remove(Small, Small) | close | forget

// The last two are far enough from the others to be stored apart from them.
const flows: List<Flow> = [0, 1, 5000, 1_048_575]

fn route_to(exit: Int) -> Route { Set.of([MeterId.entry(1), :exit(exit)]) }

test "routes agree with a table of every flow and period" (steps: List<Step>) {
  var routes = Routes.new(), first_open = 0, first_kept = 0
  var model = List.filled(4, List<Route?>.filled(6, none))
  for step in steps {
    match step {
      :set(flow, exit, from) => {
        routes.set(flows[flow], route_to(exit), from, first_open)
        for period in max(from, first_open)..6 {
          edit route = model[flow][period]
          route = if period > from { route_to(exit) } else { route?.union(route_to(exit)) }
        }
      }
      :remove(flow, from) => {
        routes.remove(flows[flow], from, first_open)
        for period in max(from, first_open)..6 { model[flow][period] = none }
      }
      :close => if first_open < 5 { first_open += 1 }
      :forget => {
        routes.forget_before(first_open)
        first_kept = first_open
      }
    }

    for i, flow in flows {
      for period in first_kept..6 { expect routes.of(flow, period) == model[i][period] }
    }
  }
}

test "giving a flow the same route every period takes no more room" {
  var routes = Routes.new()
  for period in 0..100 { routes.set(7, route_to(1), period, first_open: period) }
  expect routes.timelines.get(7)?.runs.size == 1
}

test "routes that are over can be forgotten" {
  var routes = Routes.new()
  for period in 0..100 { routes.set(7, route_to(period), period, first_open: period) }
  routes.forget_before(100)
  expect routes.timelines.get(7)?.runs.size == 1 and routes.of(7, 100) == route_to(99)
}

test "a copy keeps the routes that it was made with" {
  var routes = Routes.new()
  routes.set(7, route_to(1), 0, first_open: 0)
  earlier = copy routes
  routes.remove(7, 0, first_open: 0)
  expect earlier.of(7, 1) == route_to(1) and routes.of(7, 1) is none
}

test "a route can be given from the first period there is, or the last" {
  var routes = Routes.new()
  routes.set(7, route_to(1), -(1 << 61), first_open: 0)
  routes.set(7, route_to(2), 1 << 61, first_open: 0)
  expect routes.of(7, 0) == route_to(1) and routes.of(7, 1 << 61) == route_to(1).union(route_to(2))
}
