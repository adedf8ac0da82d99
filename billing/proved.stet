// This file is only here for its proofs, which follow a period's reports through a ledger.

import ../metering/history { are_whole_packets }
import ../metering/report { MeterId, Report, Unit, delivered_in, entered_in }
import ../metering/schedule { Period }
import ../metering/tunnel { Flow }
import ./closed_period { ClosedPeriod }
import ./cycle { Cycle }
import ./doubt { Doubt }
import ./inbox { has_traffic }
import ./ledger { Ledger }
import ./reconcile { is_billed_from }
import ./usage { usage_of }

// Given one whole report from each enrolled meter, in any order, a period that has drained is
// settled at once, and the bill grows by just their sums.
pub fn settle(edit ledger: Ledger, reports: [Report], now: Moment) {
  spec before = (old ledger).cycle
  spec period = before.end_period

  proved require awaits_exactly(ledger, reports.map(report => report.meter))
  proved require now >= before.schedule.drained_at(period) and is_not_early(ledger, now)
  proved require every report in reports {
    report.schedule == before.schedule and report.period == period and report.reading is :counted(_)
  }

  proved require every flow: Flow {
    are_whole_packets(delivered_in(reports, flow, :packets), delivered_in(reports, flow, :bytes))
  }

  proved require every flow: Flow {
    are_whole_packets(
      entered_in(reports, flow, :packets) - delivered_in(reports, flow, :packets),
      entered_in(reports, flow, :bytes) - delivered_in(reports, flow, :bytes),
    )
  }

  claim succeeds
  claim ledger.cycle.end_period == period + 1 and has_no_new_doubts(ledger.cycle, before)
  claim every flow: Flow, unit: Unit {
    total_entered(ledger.cycle, flow, unit)
        == total_entered(before, flow, unit) + entered_in(reports, flow, unit)
      and total_delivered(ledger.cycle, flow, unit)
        == total_delivered(before, flow, unit) + delivered_in(reports, flow, unit)
  }

  submit_all(edit ledger, reports, now)
  prove every meter: MeterId {
    if ledger.expects(meter, period) { ledger.inbox(period).readings.has(meter) }
  }

  prove every flow: Flow { ledger.inbox(period).is_explained_by_loss(flow) }
  prove every flow: Flow, doubt: Doubt { not ledger.has_cause(period, flow, doubt) }
  _closed = ledger.close_next(now)
  prove _closed is some(closed)
    and every flow: Flow, doubt: Doubt { not closed.doubts_about(flow).has(doubt) }
  prove _closed is some(closed) and every flow: Flow { closed.doubts_about(flow).is_empty() }
}

// A flow that keeps to its route settles with just the sums of the reports, if each meter on that
// route gave a whole one. Any of the other meters may be missing or reset.
pub fn settle_flow(edit ledger: Ledger, reports: [Report], flow: Flow, now: Moment) {
  spec before = (old ledger).cycle
  spec period = before.end_period

  proved require not reports.is_empty()
  proved require takes_as_first_reports(ledger, reports, now) and is_overdue(ledger, now)
  proved require every meter: MeterId {
    if is_needed(ledger, flow, meter) { reports.map(report => report.meter).has(meter) }
  }

  proved require every report in reports {
    if is_needed(ledger, flow, report.meter) {
      report.reading is :counted(_)
    } else {
      not has_traffic(report.reading, flow)
    }
  }

  proved require are_whole_packets(
    delivered_in(reports, flow, :packets),
    delivered_in(reports, flow, :bytes),
  )
  proved require are_whole_packets(
    entered_in(reports, flow, :packets) - delivered_in(reports, flow, :packets),
    entered_in(reports, flow, :bytes) - delivered_in(reports, flow, :bytes),
  )

  claim succeeds
  claim ledger.cycle.end_period == period + 1 and has_settled(ledger.cycle, flow, period)
  claim every unit: Unit {
    total_entered(ledger.cycle, flow, unit)
        == total_entered(before, flow, unit) + entered_in(reports, flow, unit)
      and total_delivered(ledger.cycle, flow, unit)
        == total_delivered(before, flow, unit) + delivered_in(reports, flow, unit)
  }

  submit_all(edit ledger, reports, now)
  prove not ledger.strays(flow, period)
  prove ledger.inbox(period).is_explained_by_loss(flow)
  prove every doubt: Doubt { not ledger.has_cause(period, flow, doubt) }
  _closed = ledger.close_next(now)
  prove _closed is some(closed) and every doubt: Doubt { not closed.doubts_about(flow).has(doubt) }
  prove _closed is some(closed) and closed.doubts_about(flow).is_empty()
}

fn submit_all(edit ledger: Ledger, reports: [Report], now: Moment) {
  spec period = (old ledger).cycle.end_period

  proved require takes_as_first_reports(ledger, reports, now)

  claim succeeds and has_filed(ledger, old ledger, reports)

  for done, report in reports {
    invariant has_filed(ledger, old ledger, reports[..done])

    prove not ledger.inbox(period).readings.has(report.meter)
    ledger.submit(report, now)
  }

  prove reports[..reports.size] == reports
}

// The oldest open period has just these reports, and nothing else has changed.
spec fn has_filed(ledger: Ledger, before: Ledger, reports: [Report]) -> Bool {
  period = before.cycle.end_period
  inbox = ledger.inbox(period)
  identical(ledger.cycle, before.cycle)
    and ledger.has_same_terms(before)
    and (every meter: MeterId {
      not inbox.conflicting.has(meter)
        and inbox.readings.has(meter) == any report in reports { report.meter == meter }
    })
    and (every report in reports {
      inbox.readings.get(report.meter) is some(reading) and identical(reading, report.reading)
    })
    and every flow: Flow, unit: Unit {
      inbox.entered(flow, unit) == entered_in(reports, flow, unit)
        and inbox.delivered(flow, unit) == delivered_in(reports, flow, unit)
    }
}

// The oldest open period has no report yet. These are for it, from different enrolled meters, and
// none is early.
spec fn takes_as_first_reports(ledger: Ledger, reports: [Report], now: Moment) -> Bool {
  awaits_at_least(ledger, reports.map(report => report.meter))
    and is_not_early(ledger, now)
    and every report in reports {
      report.schedule == ledger.cycle.schedule and report.period == ledger.cycle.end_period
    }
}

// A report for the oldest open period wouldn't be early.
pub spec fn is_not_early(ledger: Ledger, now: Moment) -> Bool {
  not ledger.is_early(ledger.cycle.end_period, now)
}

// The oldest open period has no report yet, and these are different meters that are enrolled for
// it.
pub spec fn awaits_at_least(ledger: Ledger, meters: [MeterId]) -> Bool {
  period = ledger.cycle.end_period
  ledger.inbox(period).readings.is_empty()
    and ledger.inbox(period).conflicting.is_empty()
    and (every meter in meters { ledger.expects(meter, period) })
    and every j in 0..meters.size {
      every i in 0..j { meters[i] != meters[j] }
    }
}

// The same, and no other meter is enrolled.
// With no meters at all, a ledger would wait for `max_wait` and a later period's report.
pub spec fn awaits_exactly(ledger: Ledger, meters: [MeterId]) -> Bool {
  not meters.is_empty() and awaits_at_least(ledger, meters) and every meter: MeterId {
    if ledger.expects(meter, ledger.cycle.end_period) { meters.has(meter) }
  }
}

// The oldest open period has waited for its reports long enough.
pub spec fn is_overdue(ledger: Ledger, now: Moment) -> Bool {
  ledger.has_waited_out(ledger.cycle.end_period, now)
}

// Whether a meter is enrolled for the oldest open period, and is on the flow's route.
pub spec fn is_needed(ledger: Ledger, flow: Flow, meter: MeterId) -> Bool {
  period = ledger.cycle.end_period
  ledger.expects(meter, period) and ledger.is_on_route(flow, meter, period)
}

// Two ledgers have the same meters and reports, and only one has routes. A flow that settles in the
// other settles in that one too, with the same figures.
pub proof fn routes_do_no_harm(routed: Ledger, unrouted: Ledger, flow: Flow, now: Moment) {
  spec period = routed.cycle.end_period

  require unrouted.cycle.end_period == period and unrouted.cycle.schedule == routed.cycle.schedule
  require routed.has_same_terms(unrouted)
    and identical(routed.inbox(period), unrouted.inbox(period))
  require every meter: MeterId { unrouted.is_on_route(flow, meter, period) }

  claim if next_closed(unrouted, now) returns some(without)
      and next_closed(routed, now) returns some(closed) {
    if without.doubts_about(flow).is_empty() {
      closed.doubts_about(flow).is_empty()
        and usage_of(closed.flows, flow) == usage_of(without.flows, flow)
    }
  }

  // Routes only take causes for doubt away.
  prove every doubt: Doubt {
    if routed.has_cause(period, flow, doubt) {
      any other: Doubt { unrouted.has_cause(period, flow, other) }
    }
  }

  prove every without: ClosedPeriod, closed: ClosedPeriod {
    if is_outcome(without, unrouted)
        and is_outcome(closed, routed)
        and without.doubts_about(flow).is_empty() {
      closed.doubts_about(flow).is_empty()
        and usage_of(closed.flows, flow) == usage_of(without.flows, flow)
    }
  } by {
    prove every doubt: Doubt { not unrouted.has_cause(period, flow, doubt) }
    prove every doubt: Doubt { not closed.doubts_about(flow).has(doubt) }
    prove closed.doubts_about(flow).is_empty()
    prove every unit: Unit {
      usage_of(closed.flows, flow).entered.amount(unit)
          == usage_of(without.flows, flow).entered.amount(unit)
        and usage_of(closed.flows, flow).delivered.amount(unit)
          == usage_of(without.flows, flow).delivered.amount(unit)
    }
  }
}

// It has the figures and the reasons that the ledger's oldest open period should close with.
spec fn is_outcome(closed: ClosedPeriod, ledger: Ledger) -> Bool {
  period = ledger.cycle.end_period
  is_billed_from(closed, ledger.inbox(period)) and every flow: Flow, doubt: Doubt {
    closed.doubts_about(flow).has(doubt) == ledger.has_cause(period, flow, doubt)
  }
}

fn next_closed(ledger: Ledger, now: Moment) -> ClosedPeriod? {
  claim if result is some(closed) { is_outcome(closed, ledger) }

  var closing = copy ledger
  closing.close_next(now)
}

pub spec fn has_no_new_doubts(cycle: Cycle, before: Cycle) -> Bool {
  every flow: Flow, period: Period {
    cycle.doubts_about(flow, period) == before.doubts_about(flow, period)
  }
}

pub spec fn has_settled(cycle: Cycle, flow: Flow, period: Period) -> Bool {
  period < cycle.end_period and cycle.doubts_about(flow, period).is_empty()
}

pub spec fn total_entered(cycle: Cycle, flow: Flow, unit: Unit) -> Int {
  usage_of(cycle.flows, flow).entered.amount(unit)
}

pub spec fn total_delivered(cycle: Cycle, flow: Flow, unit: Unit) -> Int {
  usage_of(cycle.flows, flow).delivered.amount(unit)
}
