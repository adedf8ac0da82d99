// Which meters each flow may use in each period.

import ../metering/report { MeterId }
import ../metering/schedule { Period }
import ../metering/tunnel { Flow }
import ./timeline { FlowTimelines }

// The entries and exits that a flow may use.
internal type Route = Set<MeterId>

// A flow with no route may use every meter.
internal fn allows(route: read Route?, meter: MeterId) -> Bool { route?.has(meter) else true }

const after_all_periods = Int.max_value()

internal type Routes { timelines: FlowTimelines<Route> = FlowTimelines.new() }

internal fn Routes.new() -> Routes { Routes {} }

// Whether no flow was ever given a route.
internal fn Routes.is_empty(self) -> Bool { @timelines.is_empty() }

internal fn Routes.of(self, flow: Flow, period: Int) -> read Route? { @timelines.at(flow, period) }

// The next period in which the flow's route differs, or `limit` if that comes first.
internal fn Routes.next_change(self, flow: Flow, period: Int, limit: Int) -> Int {
  @timelines.next_change(flow, period, limit)
}

// The route changes at some time during `from`, so in that period the flow may use both. Periods
// before `first_open` stay as they are.
internal fn Routes.set(edit self, flow: Flow, take route: Route, from: Period, first_open: Period) {
  claim every other: Flow, meter: MeterId, period: Period {
    spec was_allowed = allows((old self).of(other, period), meter)
    if other != flow or period < max(from, first_open) {
      identical(@of(other, period), (old self).of(other, period))
    } else {
      allows(@of(other, period), meter)
        == ((old route).has(meter) or (period == from and was_allowed))
    }
  }

  if from >= first_open and @of(flow, from) is some(earlier) {
    both = earlier.union(route)
    @timelines.truncate(flow, from)
    @timelines.add(flow, from, from + 1, both)
  }

  first = max(from + 1, first_open)
  @timelines.truncate(flow, first)
  @timelines.add(flow, first, after_all_periods, route)
}

internal fn Routes.remove(edit self, flow: Flow, from: Period, first_open: Period) {
  claim every other: Flow, period: Period {
    if other != flow or period < max(from, first_open) {
      identical(@of(other, period), (old self).of(other, period))
    } else {
      @of(other, period) is none
    }
  }

  @timelines.truncate(flow, max(from, first_open))
}

// Frees the routes that were over before this period.
internal fn Routes.forget_before(edit self, period: Period) { @timelines.forget_before(period) }
