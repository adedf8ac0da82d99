// Collects the meters' reports, and closes each period once, in order.

import ../metering/report { MeterId, Report }
import ../metering/schedule { Period, Schedule }
import ./cycle { Cycle }
import ./reconcile { Inbox, Outcome }
import ./roster { Roster }

pub type Ledger {
  // The periods that have closed since the last `end_cycle`.
  pub readonly cycle: Cycle,
  max_wait: Duration,
  roster: Roster,
  open: Map<Period, Inbox> = Map(),
}
  claim every method { @cycle.end_period >= (old @cycle).end_period }

pub data ClosedPeriod { period: Period, outcome: Outcome }

// Why a ledger didn't take a report.
pub type Rejection = wrong_schedule | period_closed | not_enrolled

Rejection is Shown {
  fn text(self) -> Text {
    match self {
      :wrong_schedule => "the meter's schedule isn't the ledger's"
      :period_closed => "the period is already closed"
      :not_enrolled => "the meter isn't enrolled for that period"
    }
  }
}

// `meters` must be all the entries and exits that can carry traffic. `max_wait` is how long their
// reports may take to come, once a period has drained.
pub fn Ledger.new(
  schedule: Schedule,
  meters: [MeterId],
  first_period: Period,
  max_wait: Duration,
) -> Ledger {
  require max_wait >= 0s

  var ledger = Ledger { cycle: Cycle.new(schedule, first_period), max_wait, roster: Roster.new() }
  for meter in meters { ledger.enroll(meter, first_period) }
  ledger
}

// Expects a meter's reports from this period on. Periods that have closed stay as they are.
pub fn Ledger.enroll(edit self, meter: MeterId, from: Period) {
  @roster.set(meter, from, is_enrolled: true)
}

// Stops expecting a meter's reports from this period on, when it must carry no more traffic.
pub fn Ledger.retire(edit self, meter: MeterId, from: Period) {
  @roster.set(meter, from, is_enrolled: false)
}

// Takes a report. They may come in any order, and more than once.
pub fn Ledger.submit(edit self, take report: Report) fails Rejection {
  claim identical(@cycle, old @cycle)
  claim if (old report).period < @cycle.end_period { fails }
  claim if fails { identical(self, old self) }

  if report.schedule != @cycle.schedule { fail :wrong_schedule }
  if report.period < @cycle.end_period { fail :period_closed }
  if not @roster.has(report.meter, report.period) { fail :not_enrolled }
  @open.get_or_insert(report.period, Inbox.new()).add(report.meter, take report.reading)
}

// Closes the oldest open period and adds it to the cycle, if all its reports are in or the wait for
// them is over. Call it until it returns none.
pub fn Ledger.close_next(edit self, now: Moment) -> ClosedPeriod? {
  spec oldest = (old @cycle).end_period

  claim if result is some(closed) {
    closed.period == oldest and @cycle.end_period == oldest + 1
  } else {
    identical(self, old self)
  }

  // Unless every enrolled meter counted the whole period, it's unverified and no bill changes.
  claim if result is some(closed) and not (old self).has_whole_counts(oldest) {
    closed.outcome is :unverified(_)
      and @cycle.unverified.has(oldest)
      and identical(@cycle.flows, (old @cycle).flows)
  }

  period = @cycle.end_period
  expected = @roster.meters(period)
  drained = @cycle.schedule.drained_at(period)
  is_complete =
    @open.get(period) is some(waiting) and expected.all(meter => waiting.readings.has(meter))
  if now < drained or (now < drained + @max_wait and not is_complete) { return none }

  inbox = @open.swap_remove(period) else Inbox.new()
  outcome = inbox.reconcile(expected)
  @cycle.add_period(outcome)
  ClosedPeriod { period, outcome }
}

// Hands over the cycle for billing, and starts the next one at the oldest open period.
pub fn Ledger.end_cycle(edit self) -> Cycle {
  claim identical(result, old @cycle)
  claim @cycle.first_period == result.end_period and @cycle.end_period == result.end_period
  claim @cycle.flows.is_empty() and @cycle.unverified.is_empty()

  next = Cycle.new(@cycle.schedule, @cycle.end_period)
  replace(edit @cycle, next)
}

spec fn Ledger.has_whole_counts(self, period: Period) -> Bool {
  every meter: MeterId {
    if @roster.has(meter, period) {
      @open.get(period) is some(inbox) and inbox.readings.get(meter) is some(:counted(_))
    }
  }
}
