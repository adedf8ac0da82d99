// A value for each of some periods. It takes memory for each change, and not for each period.

import ../metering/tunnel { Flow }

// The periods from `first` up to `end`, which all have this value.
internal data Run<T: Owned> { first: Int, end: Int, value: T }

// Its runs are in order, and two that touch have different values.
internal type Timeline<T: Owned> { pub readonly runs: List<Run<T>> = [] }

internal fn Timeline.new() -> Timeline<T> { Timeline {} }

// Gives a value to the periods from `first` up to `end`. No run may end after `first`.
internal fn Timeline.add<T: Owned + Equal>(edit self, first: Int, end: Int, take value: T) {
  if edit @runs.last() is some(last) and last.end == first and last.value == value {
    last.end = end
  } else {
    @runs.push(Run { first, end, value })
  }
}

internal fn Timeline.at(self, period: Int) -> read T? {
  run = try @runs.get(@count_ended(period))
  if run.first <= period { run.value } else { none }
}

// The runs that have a period from `first` up to `end`. They may reach beyond those.
internal fn Timeline.overlapping(self, first: Int, end: Int) -> [Run<T>] {
  @runs[@count_ended(first)..@runs.partition_point(run => run.first < end)]
}

// The next period whose value differs from this one's, or `limit` if that comes first.
fn Timeline.next_change(self, period: Int, limit: Int) -> Int {
  run = @runs.get(@count_ended(period)) else return limit
  min(if run.first <= period { run.end } else { run.first }, limit)
}

// How many runs are over by this period.
fn Timeline.count_ended(self, period: Int) -> Size {
  @runs.partition_point(run => run.end <= period)
}

// A timeline for each flow that needs one.
internal type FlowTimelines<T: Owned> { pub readonly flows: Map<Flow, Timeline<T>> = Map() }

internal fn FlowTimelines.new() -> FlowTimelines<T> { FlowTimelines {} }

internal fn FlowTimelines.add<T: Owned + Equal>(
  edit self,
  flow: Flow,
  first: Int,
  end: Int,
  take value: T,
) {
  @flows.get_or_insert(flow, Timeline.new()).add(first, end, value)
}

internal fn FlowTimelines.at(self, flow: Flow, period: Int) -> read T? {
  (try @flows.get(flow)).at(period)
}

internal fn FlowTimelines.next_change(self, flow: Flow, period: Int, limit: Int) -> Int {
  (@flows.get(flow) else return limit).next_change(period, limit)
}
