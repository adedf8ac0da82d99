// Collects the meters' reports, and closes each period once, in order.

import ../metering/report { MeterId, Report }
import ../metering/schedule { Period, Schedule }
import ../metering/tunnel { Flow }
import ./cycle { Cycle }
import ./closed_period { ClosedPeriod }
import ./doubt { Doubt }
import ./inbox { Inbox }
import ./reconcile { is_billed_from, reconcile }
import ./roster { Roster }
import ./routes { allows }
import ./usage { usage_of }

pub type Ledger {
  // The periods that have closed since the last `end_cycle`.
  pub readonly cycle: Cycle,
  max_wait: Duration,
  roster: Roster,
  open: Map<Period, Inbox> = Map(),
  // The meters that have yet to report the oldest open period.
  awaited: Set<MeterId> = Set(),
}
  claim every meter: MeterId {
    @awaited.has(meter)
      == (@expects(meter, @cycle.end_period) and not @inbox(@cycle.end_period).readings.has(meter))
  }
  claim every method { @cycle.end_period >= (old @cycle).end_period }
  claim every method {
    @cycle.schedule == (old @cycle).schedule and @max_wait == old @max_wait
  }
  claim every method except [enroll, retire] { identical(@roster, old @roster) }
  claim every method except [set_route, remove_route, close_next, end_cycle] {
    identical(@cycle, old @cycle)
  }
  // Whatever time it's given, it closes no period later than the latest that was reported.
  claim every method {
    @cycle.end_period == (old @cycle).end_period
      or (old self).has_report_from(@cycle.end_period - 1)
  }
  // A report is kept until its period closes, and no longer.
  claim every period, inbox in @open {
    period >= @cycle.end_period and not inbox.readings.is_empty()
  }
  claim every method except [submit] {
    every period: Period {
      period < @cycle.end_period or identical(@open.get(period), (old @open).get(period))
    }
  }

// Why a ledger didn't take a report.
pub type Rejection = wrong_schedule | period_closed | not_enrolled | early

Rejection is Shown {
  fn text(self) -> Text {
    match self {
      :wrong_schedule => "the meter's schedule isn't the ledger's"
      :period_closed => "the period is already closed"
      :not_enrolled => "the meter isn't enrolled for that period"
      :early => "the report came before its period had drained"
    }
  }
}

pub type InvalidRoute = no_entry | no_exit

InvalidRoute is Shown {
  fn text(self) -> Text {
    match self {
      :no_entry => "a route needs at least one entry"
      :no_exit => "a route needs at least one exit"
    }
  }
}

// `meters` must be all the entries and exits that can carry traffic, and no two may share an id.
// `max_wait` is how long their reports may take to come, once a period has drained.
pub fn Ledger.new(
  schedule: Schedule,
  meters: [MeterId],
  first_period: Period,
  max_wait: Duration,
) -> Ledger {
  require max_wait >= 0s

  claim result.cycle.is_empty_at(schedule, first_period)
  claim result.max_wait == max_wait and result.open.is_empty()
  claim every meter: MeterId, period: Period {
    result.expects(meter, period) == (meters.has(meter) and period >= first_period)
  }

  claim every flow: Flow, meter: MeterId, period: Period { result.is_on_route(flow, meter, period) }

  var ledger = Ledger { cycle: Cycle.new(schedule, first_period), max_wait, roster: Roster.new() }
  for meter in meters { ledger.enroll(meter, first_period) }
  ledger
}

// Expects a meter's reports from this period on. Periods that have closed stay as they are.
pub fn Ledger.enroll(edit self, meter: MeterId, from: Period) {
  claim every other: MeterId, period: Period {
    @expects(other, period)
      == ((old self).expects(other, period) or (other == meter and period >= from))
  }

  @roster.set(meter, from, is_enrolled: true)
  oldest = @cycle.end_period
  if from <= oldest and not has_reported(@open.get(oldest), meter) { @awaited.add(meter) }
}

// Stops expecting a meter's reports from this period on, when it must carry no more traffic.
pub fn Ledger.retire(edit self, meter: MeterId, from: Period) {
  claim every other: MeterId, period: Period {
    @expects(other, period)
      == ((old self).expects(other, period) and (other != meter or period < from))
  }

  @roster.set(meter, from, is_enrolled: false)
  if from <= @cycle.end_period { @awaited.swap_remove(meter) }
}

// Gives the entries and exits that a flow may use from this period on, without enrolling them. In
// `from` itself, it may also use all that it could before. Periods that have closed stay as they
// are.
pub fn Ledger.set_route(edit self, flow: Flow, meters: [MeterId], from: Period) fails InvalidRoute {
  claim succeeds
    == ((any meter in meters { meter is :entry(_) })
      and (any meter in meters { meter is :exit(_) }))
  claim if fails { identical(self, old self) }
  claim @cycle.has_same_past(old @cycle)
  claim if succeeds {
    every other: Flow, meter: MeterId, period: Period {
      spec was_on_route = (old self).is_on_route(other, meter, period)
      @is_on_route(other, meter, period)
        == if other != flow or period < max(from, @cycle.end_period) {
          was_on_route
        } else {
          meters.has(meter) or (period == from and was_on_route)
        }
    }
  }

  if not meters.any(meter => meter is :entry(_)) { fail :no_entry }
  if not meters.any(meter => meter is :exit(_)) { fail :no_exit }
  @cycle.set_route(flow, Set.of(meters), from)
}

// Lets a flow use every meter from this period on. Periods that have closed stay as they are.
pub fn Ledger.remove_route(edit self, flow: Flow, from: Period) {
  claim @cycle.has_same_past(old @cycle)
  claim every other: Flow, meter: MeterId, period: Period {
    @is_on_route(other, meter, period)
      == ((old self).is_on_route(other, meter, period)
        or (other == flow and period >= max(from, @cycle.end_period)))
  }

  @cycle.remove_route(flow, from)
}

// Takes a report, with the time of its arrival by the ledger's clock. Reports may come in any
// order, and more than once.
pub fn Ledger.submit(edit self, take report: Report, arrived: Moment) fails Rejection {
  spec sent = old report
  spec is_wanted = sent.schedule == (old @cycle).schedule
    and sent.period >= (old @cycle).end_period
    and (old self).expects(sent.meter, sent.period)

  claim succeeds == (is_wanted and not @is_early(sent.period, arrived))
  claim (fails :early) == (is_wanted and @is_early(sent.period, arrived))
  claim if fails { identical(self, old self) }

  // Whatever a meter's clock says, no period is billed from a report that came before it was over.
  claim if succeeds { sent.period < @cycle.schedule.period_at(arrived) }

  // It's never early if the period had drained by a clock that's within the skew of the ledger's.
  claim every read_at: Moment {
    if sent.period <= sent.schedule.last_drained(read_at)
        and read_at - arrived <= sent.schedule.max_skew {
      never (fails :early)
    }
  }

  // It's filed under its own meter and period, and nowhere else.
  claim if succeeds {
    @inbox(sent.period).is_after_adding((old self).inbox(sent.period), sent.meter, sent.reading)
  }

  claim every other: Period {
    other == sent.period or identical(@open.get(other), (old @open).get(other))
  }

  if report.schedule != @cycle.schedule { fail :wrong_schedule }
  if report.period < @cycle.end_period { fail :period_closed }
  if not @roster.has(report.meter, report.period) { fail :not_enrolled }
  if @is_early(report.period, arrived) { fail :early }
  @open.get_or_insert(report.period, Inbox.new()).add(report.meter, take report.reading)
  if report.period == @cycle.end_period { @awaited.swap_remove(report.meter) }
}

// Whether no clock that's within the skew of the ledger's can have seen the period drain.
internal fn Ledger.is_early(self, period: Period, now: Moment) -> Bool {
  spec schedule = @cycle.schedule
  spec end = (period + 1) * schedule.period_length.micros()

  claim result
    == ((now + schedule.max_skew).micros()
      < end + schedule.max_delay.micros() + schedule.max_skew.micros())

  period > @cycle.schedule.last_drained(now + @cycle.schedule.max_skew)
}

// Closes the oldest open period and adds it to the cycle, if all its reports are in or the wait for
// them is over. It needs a report for that period or a later one. Call it until it returns none.
pub fn Ledger.close_next(edit self, now: Moment) -> ClosedPeriod? {
  spec oldest = (old @cycle).end_period

  claim (result is not none) == (old self).is_due(oldest, now)

  // What it returns is just what it adds to the bill.
  claim if result is some(closed) {
    closed.period == oldest and @cycle.is_after_adding(old @cycle, closed)
  } else {
    identical(self, old self)
  }

  // Each flow settles with the sums of the period's reports, unless there's cause for doubt.
  claim if result is some(closed) {
    is_billed_from(closed, (old self).inbox(oldest)) and every flow: Flow, doubt: Doubt {
      closed.doubts_about(flow).has(doubt) == (old self).has_cause(oldest, flow, doubt)
    }
  }

  claim if result is some(closed) {
    every flow: Flow {
      closed.strayed().has(flow) == (old self).strays(flow, oldest)
    }
  }

  // The period lists every bad meter, and each flow that only its own counts left unverified.
  claim if result is some(closed) {
    every doubt: Doubt {
      closed.doubts().has(doubt) == match doubt {
        :inconsistent(flow) => (old self).has_cause(oldest, flow, doubt)
        else => (old self).has_bad_meter(oldest, doubt)
      }
    }
  }

  // A flow is only billed if each enrolled meter that it may use counted the whole period.
  claim if result is not none {
    every flow: Flow {
      if not (old self).has_whole_counts(oldest, flow) {
        not @cycle.doubts_about(flow, oldest).is_empty()
          and usage_of(@cycle.flows, flow) == usage_of((old @cycle).flows, flow)
      }
    }
  }

  // `now` may be wrong, so only a report shows that the period has happened.
  if @open.is_empty() { return none }
  prove @open.has(@open.key_at(0)) and @has_report_from(oldest)

  period = @cycle.end_period
  drained = @cycle.schedule.drained_at(period)

  // If no meter is enrolled, none is awaited either. So a period with no report at all waits out
  // `max_wait`, in which a meter may still be enrolled for it, before it's taken for idle.
  is_complete = @awaited.is_empty() and @open.has(period)
  if now < drained or (now < drained + @max_wait and not is_complete) { return none }

  inbox = @open.swap_remove(period) else Inbox.new()
  closed = reconcile(inbox, period, missing: @awaited.keys(), routes: @cycle.routes)
  prove every doubt: Doubt {
    closed.meter_doubts.has(doubt) == (old self).has_bad_meter(period, doubt)
  }

  prove every flow: Flow, meter: MeterId {
    if (old self).expects(meter, period) and (old self).may_use(flow, meter, period) {
      closed.doubts_about(flow).has(:missing(meter)) == not inbox.readings.has(meter)
        and closed.doubts_about(flow).has(:reset(meter))
          == (inbox.readings.get(meter) is some(:reset))
        and closed.doubts_about(flow).has(:conflicting(meter)) == inbox.conflicting.has(meter)
    }
  }

  @cycle.add_period(closed)
  @awaited = yet_to_report(@roster.meters(period + 1), @open.get(period + 1))
  closed
}

fn yet_to_report(meters: [MeterId], inbox: read Inbox?) -> Set<MeterId> {
  claim every meter: MeterId {
    result.has(meter) == (meters.has(meter) and not has_reported(inbox, meter))
  }

  Set.of(meters.filter(meter => not has_reported(inbox, meter)))
}

fn has_reported(inbox: read Inbox?, meter: MeterId) -> Bool {
  inbox?.readings.has(meter) else false
}

// Hands over the cycle for billing, and starts the next one at the oldest open period.
pub fn Ledger.end_cycle(edit self) -> Cycle {
  claim identical(result, old @cycle)
  claim @cycle.is_empty_at(result.schedule, result.end_period)
  claim every flow: Flow, meter: MeterId, period: Period {
    period < result.end_period
      or @is_on_route(flow, meter, period) == (old self).is_on_route(flow, meter, period)
  }

  next = @cycle.next()
  replace(edit @cycle, next)
}

internal spec fn Ledger.expects(self, meter: MeterId, period: Period) -> Bool {
  @roster.has(meter, period)
}

internal spec fn Ledger.inbox(self, period: Period) -> Inbox { @open.get(period) else Inbox.new() }

// Whether it holds a report for this period or a later one.
spec fn Ledger.has_report_from(self, period: Int) -> Bool {
  any later, inbox in @open { later >= period and not inbox.readings.is_empty() }
}

spec fn Ledger.has_whole_counts(self, period: Period, flow: Flow) -> Bool {
  every meter: MeterId {
    if @roster.has(meter, period) and @may_use(flow, meter, period) {
      @open.get(period) is some(inbox)
        and inbox.readings.get(meter) is some(:counted(_))
        and not inbox.conflicting.has(meter)
    }
  }
}

// It expects the same meters, and waits as long for them.
internal spec fn Ledger.has_same_terms(self, other: Ledger) -> Bool {
  identical(@roster, other.roster) and @max_wait == other.max_wait
}

internal spec fn Ledger.has_waited_out(self, period: Period, now: Moment) -> Bool {
  drained = @cycle.schedule.drained_at(period)
  now >= drained and now >= drained + @max_wait
}

spec fn Ledger.is_due(self, period: Period, now: Moment) -> Bool {
  drained = @cycle.schedule.drained_at(period)
  has_all_reports = @open.has(period) and every meter: MeterId {
    if @expects(meter, period) { @inbox(period).readings.has(meter) }
  }

  @has_report_from(period) and now >= drained and (has_all_reports or now >= drained + @max_wait)
}

internal spec fn Ledger.is_on_route(self, flow: Flow, meter: MeterId, period: Period) -> Bool {
  allows(@cycle.routes.of(flow, period), meter)
}

internal spec fn Ledger.strays(self, flow: Flow, period: Period) -> Bool {
  any meter: MeterId {
    @inbox(period).shows(meter, flow) and not @is_on_route(flow, meter, period)
  }
}

spec fn Ledger.may_use(self, flow: Flow, meter: MeterId, period: Period) -> Bool {
  @is_on_route(flow, meter, period) or @strays(flow, period)
}

internal spec fn Ledger.has_cause(self, period: Period, flow: Flow, doubt: Doubt) -> Bool {
  if doubt is not :inconsistent(other) { return @may_use_bad_meter(period, flow, doubt) }
  other == flow
    and not @inbox(period).is_explained_by_loss(flow)
    and every each: Doubt { not @may_use_bad_meter(period, flow, each) }
}

spec fn Ledger.may_use_bad_meter(self, period: Period, flow: Flow, doubt: Doubt) -> Bool {
  match doubt {
    :missing(meter) | :reset(meter) | :conflicting(meter) =>
      @has_bad_meter(period, doubt) and @may_use(flow, meter, period)
    :inconsistent(_) => false
  }
}

internal spec fn Ledger.has_bad_meter(self, period: Period, doubt: Doubt) -> Bool {
  inbox = @inbox(period)
  match doubt {
    :missing(meter) => @expects(meter, period) and not inbox.readings.has(meter)
    :reset(meter) => inbox.readings.get(meter) is some(:reset)
    :conflicting(meter) => inbox.conflicting.has(meter)
    :inconsistent(_) => false
  }
}
