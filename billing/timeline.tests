type Letter = a | b

test "a timeline gives back each period's value, in as few runs as it can" (values: List<Letter?>) {
  var timeline = Timeline<Letter>.new()
  for period, value in values {
    if value is some(letter) { timeline.add(period, period + 1, letter) }
  }

  for period, value in values { expect timeline.at(period) == value }
  expect timeline.at(-1) is none and timeline.at(values.size) is none
  expect timeline.runs.size == values.chunks_by(value => value).count(run => run[0] is not none)
}

test "a timeline says where each value ends, and which runs a span meets" {
  var timeline = Timeline<Letter>.new()
  timeline.add(2, 4, :a)
  timeline.add(4, 5, :b)
  timeline.add(7, 12, :b)
  expect [0, 2, 3, 4, 5, 7].map(period => timeline.next_change(period, 10)) == [2, 4, 4, 5, 7, 10]
  expect timeline.next_change(12, 20) == 20
  expect timeline.overlapping(3, 7) == timeline.runs[..2]
  expect timeline.overlapping(4, 8) == timeline.runs[1..]
  expect timeline.overlapping(5, 7).is_empty()
}
