// This file is only here for its proofs, which join the meters to the bill. The main rule is that
// what entered is what was delivered plus what the network dropped.

import ./billing/inbox { has_traffic }
import ./billing/ledger { Ledger }
import ./billing/proved as billing {
  awaits_at_least, awaits_exactly, has_no_new_doubts, has_settled, is_needed, is_not_early,
  is_overdue, settle, settle_flow, total_delivered, total_entered,
}
import ./metering/history { Packet, are_whole_packets, traffic_in }
import ./metering/proved as metering { Meters }
import ./metering/report { MeterId, Report, Unit, delivered_in, entered_in }
import ./metering/schedule { Period }
import ./metering/tunnel { Flow }

// Reads every meter, and closes the oldest open period. The meters may have counted, reported,
// leapt and been reset any number of times before, as long as this period is whole on each of them,
// and this reading isn't itself a leap.
pub fn bill(
  edit meters: Meters,
  edit ledger: Ledger,
  dropped: ProofOnly<List<Packet>>,
  now: Moment,
) {
  spec before = (old ledger).cycle
  spec period = before.end_period
  spec admitted = (old meters).admitted()
  spec delivered = (old meters).delivered()

  proved require meters.are_ready(before.schedule, period, now)
    and awaits_exactly(ledger, meters.ids())
  proved require now >= before.schedule.drained_at(period)

  // The network neither copies a packet nor makes one up. `carry` shows that an exit counts a
  // timely packet as the same Packet that its entry did.
  proved require is_permutation(in_period(admitted, period), in_period(delivered, period) + dropped)

  claim succeeds
  claim ledger.cycle.end_period == period + 1 and has_no_new_doubts(ledger.cycle, before)
  claim every flow: Flow, unit: Unit {
    spec entered = total_entered(ledger.cycle, flow, unit) - total_entered(before, flow, unit)
    spec billed = total_delivered(ledger.cycle, flow, unit) - total_delivered(before, flow, unit)
    entered == traffic_in(admitted, flow, period, unit)
      and billed == traffic_in(delivered, flow, period, unit)
      and entered == billed + traffic_in(dropped, flow, period, unit)
  }

  prove every flow: Flow, unit: Unit {
    traffic_in(admitted, flow, period, unit)
      == traffic_in(delivered, flow, period, unit) + traffic_in(dropped, flow, period, unit)
  } by {
    traffic_is_conserved(admitted, delivered, dropped, flow, period, unit)
  }

  prove every flow: Flow {
    has_whole_totals(delivered, flow, period) and has_whole_totals(dropped, flow, period)
  } by {
    totals_are_whole(delivered, flow, period)

    // The same goes for the drops, so the ledger has no cause to doubt the counts.
    totals_are_whole(dropped, flow, period)
  }

  reports = meters.read_all(proof_only(before.schedule), ledger.cycle.end_period, now)
  settle(edit ledger, reports, now)
}

// The same for one flow that keeps to its route, whose meters are `meters`. `others` are reports
// from any of the rest, which may say that they were reset. Those with no report are missing.
pub fn bill_flow(
  edit meters: Meters,
  others: [Report],
  edit ledger: Ledger,
  flow: Flow,
  dropped: ProofOnly<List<Packet>>,
  now: Moment,
) {
  spec before = (old ledger).cycle
  spec period = before.end_period
  spec admitted = (old meters).admitted()
  spec delivered = (old meters).delivered()

  proved require meters.are_ready(before.schedule, period, now) and is_overdue(ledger, now)
  proved require is_not_early(ledger, now) and not (meters.ids().is_empty() and others.is_empty())
  proved require awaits_at_least(ledger, meters.ids() + others.map(report => report.meter))
  proved require every meter: MeterId { meters.ids().has(meter) == is_needed(ledger, flow, meter) }
  proved require every report in others {
    report.schedule == before.schedule
      and report.period == period
      and not has_traffic(report.reading, flow)
  }

  proved require is_permutation(
    in_period(of_flow(admitted, flow), period),
    in_period(of_flow(delivered, flow), period) + dropped,
  )

  claim succeeds and has_settled(ledger.cycle, flow, period)
  claim every unit: Unit {
    spec entered = total_entered(ledger.cycle, flow, unit) - total_entered(before, flow, unit)
    spec billed = total_delivered(ledger.cycle, flow, unit) - total_delivered(before, flow, unit)
    entered == traffic_in(admitted, flow, period, unit)
      and billed == traffic_in(delivered, flow, period, unit)
      and entered == billed + traffic_in(dropped, flow, period, unit)
  }

  prove every unit: Unit {
    traffic_in(admitted, flow, period, unit)
      == traffic_in(delivered, flow, period, unit) + traffic_in(dropped, flow, period, unit)
  } by {
    traffic_is_conserved(
      of_flow(admitted, flow),
      of_flow(delivered, flow),
      dropped,
      flow,
      period,
      unit,
    )
    other_flows_add_nothing(admitted, flow, period, unit)
    other_flows_add_nothing(delivered, flow, period, unit)
  }

  proof totals_are_whole(delivered, flow, period)
  proof totals_are_whole(dropped, flow, period)
  prove every unit: Unit {
    entered_in(others, flow, unit) == 0 and delivered_in(others, flow, unit) == 0
  }

  own = meters.read_all(proof_only(before.schedule), ledger.cycle.end_period, now)
  reports = own + others
  prove reports.map(report => report.meter)
    == (old meters).ids() + others.map(report => report.meter)
  settle_flow(edit ledger, reports, flow, now)
}

spec fn of_flow(packets: [Packet], flow: Flow) -> [Packet] {
  packets.filter(packet => packet.flow == flow)
}

proof fn other_flows_add_nothing(packets: [Packet], flow: Flow, period: Period, unit: Unit) {
  claim traffic_in(of_flow(packets, flow), flow, period, unit)
    == traffic_in(packets, flow, period, unit)
}

spec fn in_period(packets: [Packet], period: Period) -> [Packet] {
  packets.filter(packet => packet.period == period)
}

proof fn traffic_is_conserved(
  admitted: [Packet],
  delivered: [Packet],
  dropped: [Packet],
  flow: Flow,
  period: Period,
  unit: Unit,
) {
  require is_permutation(in_period(admitted, period), in_period(delivered, period) + dropped)

  claim traffic_in(admitted, flow, period, unit)
    == traffic_in(delivered, flow, period, unit) + traffic_in(dropped, flow, period, unit)

  // Each side can be cut down to this period's packets.
  other_periods_add_nothing(admitted, flow, period, unit)

  // Then only their order differs.
  other_periods_add_nothing(delivered, flow, period, unit)
}

proof fn other_periods_add_nothing(packets: [Packet], flow: Flow, period: Period, unit: Unit) {
  claim traffic_in(in_period(packets, period), flow, period, unit)
    == traffic_in(packets, flow, period, unit)
}

spec fn has_whole_totals(packets: [Packet], flow: Flow, period: Period) -> Bool {
  are_whole_packets(
    traffic_in(packets, flow, period, :packets),
    traffic_in(packets, flow, period, :bytes),
  )
}

proof fn totals_are_whole(packets: [Packet], flow: Flow, period: Period) {
  claim has_whole_totals(packets, flow, period)
}
