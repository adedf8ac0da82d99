// A value for each of some periods. It takes memory for each change, and not for each period.

import ../metering/tunnel { Flow }

// The periods from `first` up to `end`, which all have this value.
internal data Run<T: Owned> { first: Int, end: Int, value: T }

// Its runs are in order, and two that touch have different values.
internal type Timeline<T: Owned> { pub readonly runs: List<Run<T>> = [] }

internal fn Timeline.new() -> Timeline<T> { Timeline {} }

// Gives a value to the periods from `first` up to `end`. No run may end after `first`.
internal fn Timeline.add<T: Owned + Equal>(edit self, first: Int, end: Int, take value: T) {
  if edit @runs.last() is some(last) and last.end == first and last.value == value {
    last.end = end
  } else {
    @runs.push(Run { first, end, value })
  }
}

// Takes away the values from this period on.
fn Timeline.truncate(edit self, end: Int) {
  @runs.truncate(@count_begun(end))
  if edit @runs.last() is some(last) { last.end = min(last.end, end) }
}

fn Timeline.forget_before(edit self, period: Int) { @runs.remove_range(0, @count_ended(period)) }

internal fn Timeline.at(self, period: Int) -> read T? {
  run = try @runs.get(@count_ended(period))
  if run.first <= period { run.value } else { none }
}

// The runs that have a period from `first` up to `end`. They may reach beyond those.
internal fn Timeline.overlapping(self, first: Int, end: Int) -> [Run<T>] {
  @runs[@count_ended(first)..@count_begun(end)]
}

// The next period whose value differs from this one's, or `limit` if that comes first.
fn Timeline.next_change(self, period: Int, limit: Int) -> Int {
  run = @runs.get(@count_ended(period)) else return limit
  min(if run.first <= period { run.end } else { run.first }, limit)
}

// How many runs are over by this period.
fn Timeline.count_ended(self, period: Int) -> Size {
  @runs.partition_point(run => run.end <= period)
}

// How many runs begin before this period.
fn Timeline.count_begun(self, period: Int) -> Size {
  @runs.partition_point(run => run.first < period)
}

// A timeline for each flow that needs one. Copies share their pages until one changes, so each
// closed period can keep the routes without taking memory for each flow.
internal type FlowTimelines<T: Owned> { pages: Map<Int, Frozen<Map<Flow, Timeline<T>>>> = Map() }

const flows_per_page = 1024

internal fn FlowTimelines.new() -> FlowTimelines<T> { FlowTimelines {} }

internal fn FlowTimelines.add<T: Owned + Copy + Equal>(
  edit self,
  flow: Flow,
  first: Int,
  end: Int,
  value: T,
) {
  edit page = @pages.get_or_insert_by(flow / flows_per_page, () => Frozen.of(Map()))
  page.edit_value(flows => flows.get_or_insert(flow, Timeline.new()).add(first, end, value))
}

internal fn FlowTimelines.truncate<T: Owned + Copy>(edit self, flow: Flow, end: Int) {
  edit page = @pages.get(flow / flows_per_page) else return
  page.edit_value(flows => if edit flows.get(flow) is some(timeline) { timeline.truncate(end) })
}

internal fn FlowTimelines.forget_before<T: Owned + Copy>(edit self, period: Int) {
  for _, edit page in @pages {
    page.edit_value(flows => {
      for _, edit timeline in flows { timeline.forget_before(period) }
    })
  }
}

internal fn FlowTimelines.is_empty(self) -> Bool { @pages.is_empty() }

internal fn FlowTimelines.get(self, flow: Flow) -> read Timeline<T>? {
  (try @pages.get(flow / flows_per_page)).value.get(flow)
}

internal fn FlowTimelines.at(self, flow: Flow, period: Int) -> read T? {
  (try @get(flow)).at(period)
}

internal fn FlowTimelines.next_change(self, flow: Flow, period: Int, limit: Int) -> Int {
  (@get(flow) else return limit).next_change(period, limit)
}
