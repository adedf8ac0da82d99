// Compares which reports a ledger takes, and when it closes periods, with a slow model. The times
// are on the edges of the rules, or wild.

import delivered { Doubt, Ledger, MeterId, Rejection }
import random
import ./helpers { at, minutes, report_of }

const meters: List<MeterId> = [:entry(1), :exit(1), :exit(2)]
const max_wait = 30s

type Model {
  first_open: Int = 10,
  // Each call to enroll or retire a meter, in order.
  enrollments: List<(MeterId, Int, Bool)> = [(:entry(1), 10, true), (:exit(1), 10, true)],
  taken: List<(MeterId, Int)> = [],
}

fn drain_time(period: Int) -> Moment { at(60 * period + 66) }

fn Model.is_enrolled(self, meter: MeterId, period: Int) -> Bool {
  var is_enrolled = false
  for (other, from, is_in) in @enrollments {
    if other == meter and from <= period { is_enrolled = is_in }
  }

  is_enrolled
}

fn Model.submit(edit self, meter: MeterId, period: Int, arrived: Moment) -> Rejection? {
  if period < @first_open { return :period_closed }
  if not @is_enrolled(meter, period) { return :not_enrolled }
  if arrived + 1s < drain_time(period) { return :early }
  @taken.push((meter, period))
  none
}

// Closes a period if it can, and returns that period's reasons.
fn Model.close_next(edit self, now: Moment) -> List<Doubt>? {
  oldest = @first_open
  missing = meters.filter(meter => @is_enrolled(meter, oldest) and not @taken.has((meter, oldest)))
  is_complete = missing.is_empty() and @taken.any(((_, period)) => period == oldest)
  if now < drain_time(oldest) + if is_complete { 0s } else { max_wait } { return none }
  if @taken.all(((_, period)) => period < oldest) { return none }

  @first_open += 1
  missing.map(meter => Doubt.missing(meter))
}

fn rejection(edit ledger: Ledger, meter: MeterId, period: Int, arrived: Moment) -> Rejection? {
  report = report_of(meter, period, :counted(Map()))
  ledger.submit(report, arrived) catch reason { return reason }
  none
}

fn time_near(edit rng: random.Rng, period: Int) -> Moment {
  offsets = [-1s, 0s, max_wait, -24h, 24h]
  drain_time(period) + offsets[rng.below(offsets.size)] - rng.below(2) * 1us
}

test "reports are taken, and periods close, just when a slow model says" (seed: u64) {
  var rng = random.new(seed), model = Model {}
  var ledger = Ledger.new(minutes(), [:entry(1), :exit(1)], 10, max_wait)
  for _ in 0..200 {
    meter = meters[rng.below(meters.size)]
    period = model.first_open + if rng.chance(0.7) { 0 } else { rng.between(-1, 3) }
    now = time_near(edit rng, period)
    match rng.below(12) {
      0 => {
        ledger.enroll(meter, from: period)
        model.enrollments.push((meter, period, true))
      }
      1 => {
        ledger.retire(meter, from: period)
        model.enrollments.push((meter, period, false))
      }
      2 => _ = ledger.end_cycle()
      3..=6 => expect ledger.close_next(now)?.doubts() == model.close_next(now)
      else => expect rejection(edit ledger, meter, period, now) == model.submit(meter, period, now)
    }

    expect ledger.cycle.end_period == model.first_open
  }
}
