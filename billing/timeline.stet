// A value for each of some periods. It takes memory for each change, and not for each period.

import ../metering/tunnel { Flow }

// The periods from `first` up to `end`, which all have this value.
internal data Run<T: Owned> { first: Int, end: Int, value: T }

// Its runs are in order, and two that touch have different values.
internal type Timeline<T: Owned> { pub readonly runs: List<Run<T>> = [] }
  claim every run in @runs { run.first < run.end }
  claim every j in 0..@runs.size {
    every i in 0..j { @runs[i].end <= @runs[j].first }
  }

internal fn Timeline.new() -> Timeline<T> { Timeline {} }

// Gives a value to the periods from `first` up to `end`. No run may end after `first`.
internal fn Timeline.add<T: Owned + Equal>(edit self, first: Int, end: Int, take value: T) {
  proved require first < end and @is_over_by(first)

  claim every period: Int {
    if first <= period < end {
      @at(period) == old value
    } else {
      identical(@at(period), (old self).at(period))
    }
  }

  prove if @runs.last() is some(last) { @at(last.end - 1) is not none }
  if edit @runs.last() is some(last) and last.end == first and last.value == value {
    last.end = end
  } else {
    @runs.push(Run { first, end, value })
  }
}

// Takes away the values from this period on.
fn Timeline.truncate(edit self, end: Int) {
  claim every period: Int {
    if period < end { identical(@at(period), (old self).at(period)) } else { @at(period) is none }
  }

  @runs.truncate(@count_begun(end))
  if edit @runs.last() is some(last) { last.end = min(last.end, end) }
}

fn Timeline.forget_before(edit self, period: Int) {
  claim every later: Int {
    later < period or identical(@at(later), (old self).at(later))
  }

  @runs.remove_range(0, @count_ended(period))
}

internal fn Timeline.at(self, period: Int) -> read T? {
  claim (result is none) == every run in @runs { not run.first <= period < run.end }
  claim every run in @runs {
    if run.first <= period < run.end { result is some(value) and identical(value, run.value) }
  }

  run = try @runs.get(@count_ended(period))
  if run.first <= period { run.value } else { none }
}

internal spec fn Timeline.is_over_by(self, end: Int) -> Bool {
  every period: Int { period < end or @at(period) is none }
}

// The runs that have a period from `first` up to `end`. They may reach beyond those.
internal fn Timeline.overlapping(self, first: Int, end: Int) -> [Run<T>] {
  proved require first < end

  claim every i, run in result {
    run.first < run.end
      and run.first < end
      and first < run.end
      and (i == 0 or result[i - 1].end <= run.first)
  }

  // Each run has its own value, and there's none before, between or after them.
  claim every run in result {
    every period in run.first..run.end {
      @at(period) is some(value) and identical(value, run.value)
    }
  }

  claim every i in 0..=result.size {
    spec gap_first = if i == 0 { first } else { result[i - 1].end }
    spec gap_end = if i == result.size { end } else { result[i].first }
    every period in gap_first..gap_end { @at(period) is none }
  }

  @runs[@count_ended(first)..@count_begun(end)]
}

// The next period whose value differs from this one's, or `limit` if that comes first.
fn Timeline.next_change(self, period: Int, limit: Int) -> Int {
  claim result <= limit and (result > period or limit <= period)
  claim every later in period..result { identical(@at(later), @at(period)) }

  run = @runs.get(@count_ended(period)) else return limit
  min(if run.first <= period { run.end } else { run.first }, limit)
}

// How many runs are over by this period.
fn Timeline.count_ended(self, period: Int) -> Size {
  claim result <= @runs.size and every i, run in @runs { (i < result) == (run.end <= period) }

  @runs.partition_point(run => run.end <= period)
}

// How many runs begin before this period.
fn Timeline.count_begun(self, period: Int) -> Size {
  claim result <= @runs.size and every i, run in @runs { (i < result) == (run.first < period) }

  @runs.partition_point(run => run.first < period)
}

// A timeline for each flow that needs one. Copies share their pages until one changes, so each
// closed period can keep the routes without taking memory for each flow.
internal type FlowTimelines<T: Owned> { pages: Map<Int, Frozen<Map<Flow, Timeline<T>>>> = Map() }

const flows_per_page = 1024

internal fn FlowTimelines.new() -> FlowTimelines<T> { FlowTimelines {} }

internal fn FlowTimelines.add<T: Owned + Copy + Equal>(
  edit self,
  flow: Flow,
  first: Int,
  end: Int,
  value: T,
) {
  proved require first < end and every period: Int { period < first or @at(flow, period) is none }

  claim every other: Flow, period: Int {
    if other == flow and first <= period < end {
      @at(other, period) == value
    } else {
      identical(@at(other, period), (old self).at(other, period))
    }
  }

  edit page = @pages.get_or_insert_by(flow / flows_per_page, () => Frozen.of(Map()))
  page.edit_value(flows => flows.get_or_insert(flow, Timeline.new()).add(first, end, value))
}

internal fn FlowTimelines.truncate<T: Owned + Copy>(edit self, flow: Flow, end: Int) {
  claim every other: Flow, period: Int {
    if other == flow and period >= end {
      @at(other, period) is none
    } else {
      identical(@at(other, period), (old self).at(other, period))
    }
  }

  edit page = @pages.get(flow / flows_per_page) else return
  page.edit_value(flows => if edit flows.get(flow) is some(timeline) { timeline.truncate(end) })
}

internal fn FlowTimelines.forget_before<T: Owned + Copy>(edit self, period: Int) {
  claim every flow: Flow, later: Int {
    later < period or identical(@at(flow, later), (old self).at(flow, later))
  }

  for _, edit page in @pages {
    page.edit_value(flows => {
      for _, edit timeline in flows { timeline.forget_before(period) }
    })
  }
}

internal fn FlowTimelines.is_empty(self) -> Bool { @pages.is_empty() }

internal fn FlowTimelines.get(self, flow: Flow) -> read Timeline<T>? {
  (try @pages.get(flow / flows_per_page)).value.get(flow)
}

internal fn FlowTimelines.at(self, flow: Flow, period: Int) -> read T? {
  (try @get(flow)).at(period)
}

internal spec fn FlowTimelines.is_over_by(self, end: Int) -> Bool {
  every flow: Flow, period: Int { period < end or @at(flow, period) is none }
}

internal fn FlowTimelines.next_change(self, flow: Flow, period: Int, limit: Int) -> Int {
  claim result <= limit and (result > period or limit <= period)
  claim every later in period..result { identical(@at(flow, later), @at(flow, period)) }

  (@get(flow) else return limit).next_change(period, limit)
}
