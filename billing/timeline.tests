type Letter = a | b

test "a timeline gives back each period's value, in as few runs as it can" (values: List<Letter?>) {
  var timeline = Timeline<Letter>.new()
  for period, value in values {
    if value is some(letter) { timeline.add(period, period + 1, letter) }
  }

  for period, value in values { expect timeline.at(period) == value }
  expect timeline.at(-1) is none and timeline.at(values.size) is none
  expect timeline.runs.size == values.chunks_by(value => value).count(run => run[0] is not none)
}
