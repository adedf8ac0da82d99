import ../tests/helpers { at, minutes }

test "a schedule has to leave time to read each color" {
  expect Schedule.new(7s, 5s, 1s) fails :period_too_short
  expect Schedule.new(0s, 0s, 0s) fails :period_too_short
  expect Schedule.new(60s, -1us, 0s) fails :negative_bound
  expect Schedule.new(60s, 0s, -1us) fails :negative_bound
  expect Schedule.new(7s + 1us, 5s, 1s).max_delay == 5s
}

test "the color flips at the start of each period, even before 1970" {
  periods = [at(-1), at(0), at(60) - 1us, at(60), at(120)].map(now => minutes().period_at(now))
  expect periods == [-1, 0, 0, 1, 2]
  expect periods.map(period => Int(color_of(period))) == [1, 0, 0, 1, 0]
}

test "a color is accepted from just before its period until it drains" {
  schedule = minutes()
  expect schedule.period_of_arrival(0, at(119) - 1us) is none
  expect schedule.period_of_arrival(0, at(119)) == 2
  expect schedule.period_of_arrival(0, at(186) - 1us) == 2
  expect schedule.period_of_arrival(0, at(186)) is none
}

test "a period drains after the longest delay and the worst skew" {
  schedule = minutes()
  expect schedule.start_of(2) == at(120) and schedule.drained_at(2) == at(186)
  expect schedule.last_drained(at(186) - 1us) == 1
  expect schedule.last_drained(at(186)) == 2
}

test "a period has begun once a faster clock may have begun it" {
  expect minutes().first_not_begun(at(119) - 1us) == 2
  expect minutes().first_not_begun(at(119)) == 3
}

test "a period isn't whole if a packet that was colored earlier could be counted in it" {
  expect minutes().first_whole_period(at(653) - 1us) == 11
  expect minutes().first_whole_period(at(653)) == 12
}
