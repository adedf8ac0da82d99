// Divides time into periods of alternating colors, and says when each one has drained.

must not panic

import bytes { Bytes }

// Periods are numbered from the start of 1970, so meters agree on them without talking. The range
// has room for any Moment's period.
pub type Period = Int where before_all_periods <= it <= 1 << 61

internal const before_all_periods = -(1 << 61)

// The bit that a packet carries in place of its period's number.
internal type Color = Int where 0 <= it <= 1

internal fn color_of(period: Period) -> Color {
  claim (result == 0) == (period % 2 == 0)

  period.floor_mod(2)
}

// The timing that every meter in a network, and its ledger, must share.
pub type Schedule {
  pub readonly period_length: Duration,
  // The longest that a packet takes from an entry to an exit.
  pub readonly max_delay: Duration,
  // The most that any two meters' clocks differ.
  pub readonly max_skew: Duration,
}
  where max_delay >= 0s
    and max_skew >= 0s
    and max_delay.micros() + 2 * max_skew.micros() < period_length.micros()

pub Schedule is Equal
pub Schedule is Bytes

pub type InvalidSchedule = negative_bound | period_too_short

InvalidSchedule is Shown {
  fn text(self) -> Text {
    match self {
      :negative_bound => "max_delay and max_skew can't be negative"
      :period_too_short => "period_length must be more than max_delay plus twice max_skew"
    }
  }
}

// By an exit's clock, a color can show up max_skew before its period starts, and linger for
// max_delay + max_skew after it ends. What's left of the next period is the time to read it in.
pub fn Schedule.new(period_length: Duration, max_delay: Duration, max_skew: Duration) -> Schedule
    fails InvalidSchedule {
  claim succeeds
    == (max_delay >= 0s
      and max_skew >= 0s
      and period_length.micros() > max_delay.micros() + 2 * max_skew.micros())

  claim if succeeds {
    result.period_length == period_length
      and result.max_delay == max_delay
      and result.max_skew == max_skew
  }

  if max_delay < 0s or max_skew < 0s { fail :negative_bound }
  if max_delay.micros() + 2 * max_skew.micros() >= period_length.micros() { fail :period_too_short }
  Schedule { period_length, max_delay, max_skew }
}

// The period of a packet that enters now.
pub fn Schedule.period_at(self, now: Moment) -> Period {
  claim @start_micros(result) <= now.micros() < @start_micros(result + 1)

  now.micros().floor_div(@period_length.micros())
}

// The period of a packet that reaches an exit now, or none if that color has already drained.
internal fn Schedule.period_of_arrival(self, color: Color, now: Moment) -> Period? {
  claim if result is some(period) { color_of(period) == color and period > @last_drained(now) }

  fastest_clock = now.micros() + @max_skew.micros()
  newest = fastest_clock.floor_div(@period_length.micros())
  if color_of(newest) == color { return newest }

  since_flip = fastest_clock.floor_mod(@period_length.micros())
  if since_flip < @max_delay.micros() + 2 * @max_skew.micros() { newest - 1 } else { none }
}

// The newest period that has no packets left in the network, which is the one to read now.
pub fn Schedule.last_drained(self, now: Moment) -> Period {
  claim every period: Period { (period <= result) == @has_drained(period, now) }

  oldest_in_flight = now.micros() - @max_delay.micros() - @max_skew.micros()
  oldest_in_flight.floor_div(@period_length.micros()) - 1
}

// The first period that a meter reports with figures, if it's made now or leaps now. Its clock may
// have been wrong until now, so the packets that it colored must arrive before any clock begins it.
pub fn Schedule.first_whole_period(self, now: Moment) -> Period {
  claim every period: Period { (period < result) == @is_spoiled_by_start(period, now) }

  last_arrival = now.micros() + @max_delay.micros() + @max_skew.micros()
  (last_arrival + @max_skew.micros()).floor_div(@period_length.micros()) + 1
}

// The first period that hasn't begun by any meter's clock.
internal fn Schedule.first_not_begun(self, now: Moment) -> Period {
  claim every period: Period { (period < result) == @may_have_begun(period, now) }

  (now.micros() + @max_skew.micros()).floor_div(@period_length.micros()) + 1
}

// Whether a clock has moved too far between two calls for a meter to trust both times.
internal fn Schedule.is_leap(self, last_call: Moment, now: Moment) -> Bool {
  claim result == (now - last_call > @period_length * 3 or last_call - now > @period_length * 3)

  (now.micros() - last_call.micros()).abs() > 3 * @period_length.micros()
}

pub fn Schedule.start_of(self, period: Period) -> Moment {
  claim if @is_in_range(period) { result.micros() == @start_micros(period) }

  Moment.epoch() + @period_length * period
}

// The first moment at which a period can be read.
pub fn Schedule.drained_at(self, period: Period) -> Moment {
  claim if @is_in_range(period) {
    every now: Moment { (now >= result) == @has_drained(period, now) }
  }

  @start_of(period) + @period_length + @max_delay + @max_skew
}

internal spec fn Schedule.start_micros(self, period: Int) -> Int {
  period * @period_length.micros()
}

// Whether this period and the next are within a Moment's range, which is 18,000 years from 1970.
spec fn Schedule.is_in_range(self, period: Period) -> Bool {
  -(1 << 59) <= @start_micros(period) and @start_micros(period + 2) <= 1 << 59
}

// Whether the fastest clock in the network may have reached the period.
internal spec fn Schedule.may_have_begun(self, period: Period, now: Moment) -> Bool {
  now.micros() + @max_skew.micros() >= @start_micros(period)
}

// Whether a meter that's made at this time, or leaps, reports the period as reset.
internal spec fn Schedule.is_spoiled_by_start(self, period: Period, now: Moment) -> Bool {
  @start_micros(period) <= now.micros() + @max_delay.micros() + 2 * @max_skew.micros()
}

// Whether the period has been over for the longest delay, even by the slowest clock.
internal spec fn Schedule.has_drained(self, period: Period, now: Moment) -> Bool {
  now.micros() - @max_skew.micros() >= @start_micros(period + 1) + @max_delay.micros()
}

// Whether a trip kept to the stated bounds. Each time is by the clock of the meter at that end.
pub spec fn Schedule.is_timely(self, entered: Moment, arrived: Moment) -> Bool {
  -@max_skew.micros()
    <= arrived.micros() - entered.micros()
    <= @max_delay.micros() + @max_skew.micros()
}

// One bit is enough for an exit to put a timely packet in the period that it entered in. That
// period can't be read yet, and a meter that's reset just then doesn't take it for a whole one.
pub proof fn both_ends_agree(schedule: Schedule, entered: Moment, arrived: Moment) {
  require schedule.is_timely(entered, arrived)

  spec period = schedule.period_at(entered)
  claim schedule.period_of_arrival(color_of(period), arrived) == period
  claim schedule.last_drained(arrived) < period < schedule.first_not_begun(arrived)
}
