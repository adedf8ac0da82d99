// This file is only here for its proof, which follows a period's reports through a ledger.

import ../metering/history { are_whole_packets }
import ../metering/report { MeterId, Report, Unit, delivered_in, entered_in }
import ../metering/schedule { Period }
import ../metering/tunnel { Flow }
import ./cycle { Cycle }
import ./ledger { Ledger }
import ./reconcile { Doubt, usage_of }

// Given one whole report from each enrolled meter, in any order, a period that has drained is
// settled at once, and the bill grows by just their sums.
pub fn settle(edit ledger: Ledger, reports: [Report], now: Moment) {
  spec before = (old ledger).cycle
  spec period = before.end_period

  proved require awaits(ledger, reports.map(report => report.meter))
  proved require now >= before.schedule.drained_at(period)
  proved require every report in reports {
    report.schedule == before.schedule and report.period == period and report.reading is :counted(_)
  }

  proved require every flow: Flow {
    are_whole_packets(delivered_in(reports, flow, :packets), delivered_in(reports, flow, :bytes))
  }

  proved require every flow: Flow {
    are_whole_packets(
      entered_in(reports, flow, :packets) - delivered_in(reports, flow, :packets),
      entered_in(reports, flow, :bytes) - delivered_in(reports, flow, :bytes),
    )
  }

  claim succeeds
  claim ledger.cycle.end_period == period + 1 and has_no_new_doubts(ledger.cycle, before)
  claim every flow: Flow, unit: Unit {
    total_entered(ledger.cycle, flow, unit)
        == total_entered(before, flow, unit) + entered_in(reports, flow, unit)
      and total_delivered(ledger.cycle, flow, unit)
        == total_delivered(before, flow, unit) + delivered_in(reports, flow, unit)
  }

  for done, report in reports {
    invariant identical(ledger.cycle, before)
    invariant every meter: MeterId {
      ledger.expects(meter, period) == (old ledger).expects(meter, period)
        and not ledger.inbox(period).conflicting.has(meter)
        and ledger.inbox(period).readings.get(meter) is not some(:reset)
    }

    invariant every at, other in reports {
      ledger.inbox(period).readings.has(other.meter) == (at < done)
    }

    invariant every flow: Flow, unit: Unit {
      ledger.inbox(period).entered(flow, unit) == entered_in(reports[..done], flow, unit)
        and ledger.inbox(period).delivered(flow, unit) == delivered_in(reports[..done], flow, unit)
    }

    ledger.submit(report)
  }

  prove reports[..reports.size] == reports
  prove every meter: MeterId {
    if ledger.expects(meter, period) { ledger.inbox(period).readings.has(meter) }
  }

  prove every flow: Flow { ledger.inbox(period).is_explained_by_loss(flow) }
  prove every flow: Flow, doubt: Doubt { not ledger.has_cause(period, flow, doubt) }
  _closed = ledger.close_next(now)
  prove _closed is not none
}

// These are the meters that are enrolled for the oldest open period, and none has reported yet.
// With no meters at all, a ledger would wait out `max_wait` before it settled.
pub spec fn awaits(ledger: Ledger, meters: [MeterId]) -> Bool {
  period = ledger.cycle.end_period
  not meters.is_empty()
    and ledger.inbox(period).readings.is_empty()
    and ledger.inbox(period).conflicting.is_empty()
    and (every meter: MeterId { meters.has(meter) == ledger.expects(meter, period) })
    and every j in 0..meters.size {
      every i in 0..j { meters[i] != meters[j] }
    }
}

pub spec fn has_no_new_doubts(cycle: Cycle, before: Cycle) -> Bool {
  every flow: Flow, period: Period {
    cycle.doubts_about(flow, period) == before.doubts_about(flow, period)
  }
}

pub spec fn total_entered(cycle: Cycle, flow: Flow, unit: Unit) -> Int {
  usage_of(cycle.flows, flow).entered.amount(unit)
}

pub spec fn total_delivered(cycle: Cycle, flow: Flow, unit: Unit) -> Int {
  usage_of(cycle.flows, flow).delivered.amount(unit)
}
