// Which meters were bad in each period of a cycle, and what that meant for a route.

import ../metering/schedule { Period }
import ./doubt { Doubt, are_in_order, doubts_on, have_one_order }
import ./doubt_timeline {
  DoubtTimeline, add_overlaid, any_run_has_doubt, has_exact_doubts, is_extended,
}
import ./routes { Route }
import ./timeline { Run, Timeline }

// Each doubt is kept both ways, so that a route's can be found without going through the others.
internal type MeterDoubts {
  by_period: DoubtTimeline = Timeline.new(),
  by_doubt: Map<Doubt, Timeline<Bool>> = Map(),
}
  claim every period: Int {
    has_exact_doubts(@by_period, period, @at(period)) and are_in_order(@at(period))
  }
  claim every doubt: Doubt, period: Int {
    index_has_doubt(@by_doubt, doubt, period) == @at(period).has(doubt)
  }

internal fn MeterDoubts.new() -> MeterDoubts {
  claim every period: Int { result.at(period).is_empty() }

  MeterDoubts {}
}

internal fn MeterDoubts.add(edit self, period: Period, doubts: [Doubt]) {
  proved require are_in_order(doubts)
  proved require every later: Int { later < period or @at(later).is_empty() }

  claim every other: Int {
    @at(other) == if other == period { doubts } else { (old self).at(other) }
  }

  if doubts.is_empty() { return }
  @by_period.add(period, period + 1, copy doubts)
  for done, doubt in doubts {
    invariant every each: Doubt, other: Int {
      index_has_doubt(@by_doubt, each, other)
        == (index_has_doubt(old @by_doubt, each, other)
          or (other == period and doubts[..done].has(each)))
    }

    @by_doubt.get_or_insert(doubt, Timeline.new()).add(period, period + 1, true)
  }
}

// Adds the doubts about the meters on a route, for the periods from `first` up to `end`. It goes
// through the route's meters or the changes in all of them, whichever are fewer.
internal fn MeterDoubts.list_in(
  self,
  edit unverified: DoubtTimeline,
  route: read Route?,
  first: Int,
  end: Int,
) {
  proved require first < end and unverified.is_over_by(first)

  claim is_extended(unverified, old unverified, first, end)
  claim every period in first..end {
    has_exact_doubts(unverified, period, doubts_on(route, @at(period)))
  }

  runs = @by_period.overlapping(first, end)
  if route is some(meters) and meters.size < runs.size {
    @list_by_meter(edit unverified, meters, first, end)
  } else {
    @list_by_period(edit unverified, route, runs, first, end)
  }
}

// Takes each run of periods with the same bad meters, and keeps the doubts that are on the route.
fn MeterDoubts.list_by_period(
  self,
  edit unverified: DoubtTimeline,
  route: read Route?,
  runs: [Run<List<Doubt>>],
  first: Int,
  end: Int,
) {
  proved require first < end and unverified.is_over_by(first)
  proved require identical(runs, @by_period.overlapping(first, end))

  claim is_extended(unverified, old unverified, first, end)
  claim every period in first..end {
    has_exact_doubts(unverified, period, doubts_on(route, @at(period)))
  }

  for done, run in runs {
    invariant every period: Int {
      if period < first {
        identical(unverified.at(period), (old unverified).at(period))
      } else if done > 0 and period < min(runs[done - 1].end, end) {
        has_exact_doubts(unverified, period, doubts_on(route, @at(period)))
      } else {
        unverified.at(period) is none
      }
    }

    doubts = doubts_on(route, run.value)
    if not doubts.is_empty() {
      unverified.add(max(run.first, first), min(run.end, end), doubts)
    }
  }
}

// Looks up when each of the route's meters was bad, and lays those runs over each other.
fn MeterDoubts.list_by_meter(
  self,
  edit unverified: DoubtTimeline,
  route: Route,
  first: Int,
  end: Int,
) {
  proved require first < end and unverified.is_over_by(first)

  claim is_extended(unverified, old unverified, first, end)
  claim every period in first..end {
    has_exact_doubts(unverified, period, doubts_on(route, @at(period)))
  }

  add_overlaid(edit unverified, @runs_on(route, first, end), first, end)
  prove every period in first..end {
    has_exact_doubts(unverified, period, doubts_on(route, @at(period)))
  } by {
    have_one_order(unverified.at(period) else [], doubts_on(route, @at(period)))
  }
}

// The runs of each doubt about a route's meters that have a period from `first` up to `end`.
fn MeterDoubts.runs_on(self, route: Route, first: Int, end: Int) -> List<Run<Doubt>> {
  proved require first < end

  claim every doubt: Doubt, period: Int {
    if first <= period < end {
      any_run_has_doubt(result, doubt, period) == (@at(period).has(doubt) and doubt.is_on(route))
    }
  }

  var runs = List<Run<Doubt>>()
  for meter in route {
    invariant every doubt: Doubt, period: Int {
      if first <= period < end {
        spec is_done = doubt.meter() is some(other) and route.has(other) and not _rest.has(other)
        any_run_has_doubt(runs, doubt, period) == (@at(period).has(doubt) and is_done)
      }
    }

    @push_runs(edit runs, :missing(meter), first, end)
    @push_runs(edit runs, :reset(meter), first, end)
    @push_runs(edit runs, :conflicting(meter), first, end)
  }

  runs
}

fn MeterDoubts.push_runs(self, edit runs: List<Run<Doubt>>, doubt: Doubt, first: Int, end: Int) {
  proved require first < end

  claim every other: Doubt, period: Int {
    if first <= period < end {
      any_run_has_doubt(runs, other, period)
        == (any_run_has_doubt(old runs, other, period)
          or (other == doubt and @at(period).has(doubt)))
    }
  }

  timeline = @by_doubt.get(doubt) else return
  found = timeline.overlapping(first, end)
  for done, run in found {
    invariant every other: Doubt, period: Int {
      if first <= period < end {
        spec is_done = done > 0 and period < found[done - 1].end
        any_run_has_doubt(runs, other, period)
          == (any_run_has_doubt(old runs, other, period)
            or (other == doubt and is_done and timeline.at(period) is not none))
      }
    }

    runs.push(Run { first: run.first, end: run.end, value: doubt })
  }
}

// The claims above are written in terms of these definitions, which are never compiled.

internal spec fn MeterDoubts.at(self, period: Int) -> [Doubt] { @by_period.at(period) else [] }

spec fn index_has_doubt(by_doubt: Map<Doubt, Timeline<Bool>>, doubt: Doubt, period: Int) -> Bool {
  by_doubt.get(doubt) is some(timeline) and timeline.at(period) is not none
}
