// A value for each of some periods. It takes memory for each change, and not for each period.

// The periods from `first` up to `end`, which all have this value.
internal data Run<T: Owned> { first: Int, end: Int, value: T }

// Its runs are in order, and two that touch have different values.
internal type Timeline<T: Owned> { pub readonly runs: List<Run<T>> = [] }

internal fn Timeline.new() -> Timeline<T> { Timeline {} }

// Gives a value to the periods from `first` up to `end`. No run may end after `first`.
internal fn Timeline.add<T: Owned + Equal>(edit self, first: Int, end: Int, take value: T) {
  if edit @runs.last() is some(last) and last.end == first and last.value == value {
    last.end = end
  } else {
    @runs.push(Run { first, end, value })
  }
}

internal fn Timeline.at(self, period: Int) -> read T? {
  run = try @runs.get(@count_ended(period))
  if run.first <= period { run.value } else { none }
}

// How many runs are over by this period.
fn Timeline.count_ended(self, period: Int) -> Size {
  @runs.partition_point(run => run.end <= period)
}
