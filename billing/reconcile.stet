// Decides, from one period's readings, which flows are settled and what each one used.

import ../metering/report { MeterId, Unit }
import ../metering/schedule { Period }
import ../metering/tunnel { Flow }
import ./closed_period { ClosedPeriod }
import ./doubt { Doubt, are_in_order, in_order }
import ./inbox { Inbox }
import ./routes { Route, Routes }
import ./usage { Usage, usage_of }

// `missing` has the enrolled meters that never reported.
internal fn reconcile(
  inbox: Inbox,
  period: Period,
  missing: [MeterId],
  routes: Routes,
) -> ClosedPeriod {
  proved require every meter in missing { not inbox.readings.has(meter) }

  claim result.period == period and identical(result.routes, routes)
  claim is_billed_from(result, inbox)
  claim every flow: Flow {
    result.strays.has(flow) == inbox.is_stray(flow, routes.of(flow, period))
  }

  claim every flow: Flow, doubt: Doubt {
    result.doubts_about(flow).has(doubt)
      == has_cause(inbox, missing, flow, routes.of(flow, period), doubt)
  }

  claim every doubt: Doubt {
    result.meter_doubts.has(doubt) == is_meter_doubt(inbox, missing, doubt)
  }

  // Whatever the meters say, nobody is billed for more than they sent.
  claim every _, usage in result.flows {
    usage.delivered.bytes <= usage.entered.bytes
      and usage.delivered.packets <= usage.entered.packets
  }

  meter_doubts = doubts_about_meters(inbox, missing)
  strays = inbox.strays(routes, period)
  var flows = without_doubted(inbox.totals(), meter_doubts, strays, routes, period)
  inconsistent = Set.of(flows.filter((_, usage) => not usage.is_consistent()).keys())
  flows.retain((_, usage) => usage.is_consistent() and usage != Usage {})
  prove every flow: Flow {
    spec is_doubted = any doubt in meter_doubts {
      strays.has(flow) or doubt.is_on(routes.of(flow, period))
    }

    inconsistent.has(flow) == (not is_doubted and not inbox.is_explained_by_loss(flow))
  }

  ClosedPeriod.new(period, flows, meter_doubts, routes, strays, inconsistent)
}

fn doubts_about_meters(inbox: Inbox, missing: [MeterId]) -> List<Doubt> {
  claim every doubt: Doubt { result.has(doubt) == is_meter_doubt(inbox, missing, doubt) }
  claim are_in_order(result)

  reset = inbox.readings.filter((_, reading) => reading is :reset)
  doubts = missing.map(meter => Doubt.missing(meter))
    + reset.map((meter, _) => Doubt.reset(meter))
    + inbox.conflicting.map((meter, _) => Doubt.conflicting(meter))
  prove every doubt in doubts { is_meter_doubt(inbox, missing, doubt) }
  in_order(doubts)
}

// Leaves out the flows that may use a bad meter.
fn without_doubted(
  take flows: Map<Flow, Usage>,
  meter_doubts: [Doubt],
  strays: Set<Flow>,
  routes: Routes,
  period: Period,
) -> Map<Flow, Usage> {
  proved require every doubt in meter_doubts { doubt is not :inconsistent(_) }

  claim every flow: Flow {
    if any doubt in meter_doubts { strays.has(flow) or doubt.is_on(routes.of(flow, period)) } {
      not result.has(flow)
    } else {
      result.get(flow) == (old flows).get(flow)
    }
  }

  if meter_doubts.is_empty() { return flows }
  bad_meters = Set.of(meter_doubts.filter_map(doubt => doubt.meter()))

  prove every flow: Flow {
    if routes.of(flow, period) is some(route) {
      route.has_any(bad_meters)
        == any doubt in meter_doubts { doubt.is_on(routes.of(flow, period)) }
    }
  }

  prove meter_doubts[0].is_on(none)
  flows.filter((flow, _) => {
    not strays.has(flow)
      and routes.of(flow, period) is some(route)
      and not route.has_any(bad_meters)
  })
}

// The claims above are written in terms of these definitions, which are never compiled.

spec fn has_cause(
  inbox: Inbox,
  missing: [MeterId],
  flow: Flow,
  route: read Route?,
  doubt: Doubt,
) -> Bool {
  is_stray = inbox.is_stray(flow, route)
  if doubt is not :inconsistent(other) {
    return is_meter_doubt(inbox, missing, doubt) and (is_stray or doubt.is_on(route))
  }

  other == flow and not inbox.is_explained_by_loss(flow) and every each: Doubt {
    not (is_meter_doubt(inbox, missing, each) and (is_stray or each.is_on(route)))
  }
}

spec fn is_meter_doubt(inbox: Inbox, missing: [MeterId], doubt: Doubt) -> Bool {
  match doubt {
    :missing(meter) => missing.has(meter)
    :reset(meter) => inbox.readings.get(meter) is some(:reset)
    :conflicting(meter) => inbox.conflicting.has(meter)
    :inconsistent(_) => false
  }
}

// A flow that settled has the sums of the readings, and one that didn't has no figures.
internal spec fn is_billed_from(closed: ClosedPeriod, inbox: Inbox) -> Bool {
  every flow: Flow, unit: Unit {
    if closed.doubts_about(flow).is_empty() {
      usage_of(closed.flows, flow).entered.amount(unit) == inbox.entered(flow, unit)
        and usage_of(closed.flows, flow).delivered.amount(unit) == inbox.delivered(flow, unit)
    } else {
      not closed.flows.has(flow)
    }
  }
}
