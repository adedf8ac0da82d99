// The doubts in each period, and how to work them out from the periods of each doubt.

import ./doubt { Doubt, are_in_order, in_order }
import ./timeline { Run, Timeline }

// A period with no doubts has no value.
internal type DoubtTimeline = Timeline<List<Doubt>>

// Gives each period from `first` up to `end` the doubts of all the runs that it's in.
internal fn add_overlaid(
  edit unverified: DoubtTimeline,
  take runs: List<Run<Doubt>>,
  first: Int,
  end: Int,
) {
  proved require first < end and unverified.is_over_by(first)

  claim is_extended(unverified, old unverified, first, end)
  claim every period in first..end { has_doubts_of_runs(unverified, period, old runs) }

  runs.sort_by(run => run.first)
  prove every doubt: Doubt, period: Int {
    any_run_has_doubt(runs, doubt, period) == any_run_has_doubt(old runs, doubt, period)
  }

  // Each pass covers the periods until a run next begins or ends. `current` has the runs that
  // they're in.
  var from = first, begun = 0, current = List<Run<Doubt>>()
  while from < end {
    invariant first <= from <= end and is_extended(unverified, old unverified, first, from)
    invariant every period in first..from { has_doubts_of_runs(unverified, period, runs) }
    invariant 0 <= begun <= runs.size and are_current(current, runs, begun, from)

    while begun < runs.size and runs[begun].first <= from {
      invariant 0 <= begun <= runs.size and are_current(current, runs, begun, from)

      current.push(runs[begun])
      begun += 1
    }

    current.retain(run => run.end > from)
    next_begins = min(runs.get(begun)?.first else end, end)
    until = min(current.min_by(run => run.end)?.end else end, next_begins)
    prove every doubt: Doubt, period: Int {
      if from <= period < until {
        any_run_has_doubt(runs, doubt, period) == current.map(run => run.value).has(doubt)
      }
    }

    if not current.is_empty() {
      unverified.add(from, until, in_order(current.map(run => run.value)))
    }

    from = until
  }
}

// The claims above are written in terms of these definitions, which are never compiled.

// The period has just these doubts, or no value if there are none.
internal spec fn has_exact_doubts(timeline: DoubtTimeline, period: Int, doubts: [Doubt]) -> Bool {
  if timeline.at(period) is some(listed) {
    listed == doubts and not doubts.is_empty()
  } else {
    doubts.is_empty()
  }
}

// Only the periods from `first` up to `end` have been added to it.
internal spec fn is_extended(
  timeline: DoubtTimeline,
  before: DoubtTimeline,
  first: Int,
  end: Int,
) -> Bool {
  timeline.is_over_by(end) and every period: Int {
    period >= first or identical(timeline.at(period), before.at(period))
  }
}

internal spec fn any_run_has_doubt(runs: [Run<Doubt>], doubt: Doubt, period: Int) -> Bool {
  any run in runs { run.value == doubt and run.first <= period < run.end }
}

// The period has just the doubts that these runs give it, in order.
spec fn has_doubts_of_runs(timeline: DoubtTimeline, period: Int, runs: [Run<Doubt>]) -> Bool {
  doubts = timeline.at(period) else []
  has_exact_doubts(timeline, period, doubts)
    and are_in_order(doubts)
    and every doubt: Doubt { doubts.has(doubt) == any_run_has_doubt(runs, doubt, period) }
}

// They've all begun by this period, and include each of the first `begun` runs that isn't over.
spec fn are_current(current: [Run<Doubt>], runs: [Run<Doubt>], begun: Int, period: Int) -> Bool {
  (every run in current { runs.has(run) and run.first <= period })
    and every i, run in runs { i >= begun or run.end <= period or current.has(run) }
}
