// Keeps one period's readings, and says what they show of each flow.

import ../metering/history { are_whole_packets }
import ../metering/report { MeterId, Reading, Tally, Unit, amount_of, delivered_at, entered_at }
import ../metering/schedule { Period }
import ../metering/tunnel { Flow }
import ./routes { Route, Routes, allows }
import ./usage { Total, Usage, usage_of }

// The readings that have come in for one period.
internal type Inbox {
  pub readonly readings: Map<MeterId, Reading> = Map(),
  // The meters whose later readings differed, and the flows that those readings showed.
  pub readonly conflicting: Map<MeterId, Set<Flow>> = Map(),
}

internal fn Inbox.new() -> Inbox {
  claim result.readings.is_empty() and result.conflicting.is_empty()

  Inbox {}
}

internal fn Inbox.add(edit self, meter: MeterId, take reading: Reading) {
  claim @is_after_adding(old self, meter, old reading)
  claim if (old @readings).get(meter) == old reading { identical(self, old self) }

  if @readings.get(meter) is some(earlier) {
    if earlier != reading {
      @conflicting.get_or_insert(meter, Set()).extend(flows_in(reading))
    }
  } else {
    @readings[meter] = reading
  }
}

fn flows_in(reading: Reading) -> List<Flow> {
  claim every flow: Flow { result.has(flow) == has_traffic(reading, flow) }

  :counted(tallies) = reading else return []
  tallies.filter_map((flow, tally) => if tally == Tally {} { none } else { flow })
}

// The flows that some reading shows at a meter off their route.
internal fn Inbox.strays(self, routes: Routes, period: Period) -> Set<Flow> {
  claim every flow: Flow { result.has(flow) == @is_stray(flow, routes.of(flow, period)) }

  var strays = Set<Flow>()
  if routes.is_empty() { return strays }
  for meter, reading in @readings {
    invariant every flow: Flow {
      strays.has(flow) == any other: MeterId {
        not _rest.has(other)
          and @readings.get(other) is some(first)
          and has_traffic(first, flow)
          and not allows(routes.of(flow, period), other)
      }
    }

    strays.extend(flows_in(reading).filter(flow => not allows(routes.of(flow, period), meter)))
  }

  for meter, flows in @conflicting {
    invariant every flow: Flow {
      strays.has(flow) == any other: MeterId {
        ((@readings.get(other) is some(first) and has_traffic(first, flow))
            or (not _rest.has(other) and @shows(other, flow)))
          and not allows(routes.of(flow, period), other)
      }
    }

    strays.add_all(flows.filter(flow => not allows(routes.of(flow, period), meter)))
  }

  strays
}

// A flow's sums are over all entries and all exits, so it may move between them at any time.
internal fn Inbox.totals(self) -> Map<Flow, Usage> {
  claim @adds_up_to(result)

  var flows = Map<Flow, Usage>()
  spec var done = 0
  for meter, reading in @readings {
    invariant every flow: Flow, unit: Unit {
      usage_of(flows, flow).entered.amount(unit)
        == @readings.entry_list()[..done].sum(each => entered_at(each.key, each.value, flow, unit))
    }

    invariant every flow: Flow, unit: Unit {
      usage_of(flows, flow).delivered.amount(unit) == @readings.entry_list()[..done]
        .sum(each => delivered_at(each.key, each.value, flow, unit))
    }

    if reading is :counted(tallies) { add_tallies(edit flows, meter, tallies) }
    spec done += 1
  }

  flows
}

fn add_tallies(edit flows: Map<Flow, Usage>, meter: MeterId, tallies: Map<Flow, Tally>) {
  claim every flow: Flow, unit: Unit {
    usage_of(flows, flow).entered.amount(unit)
      == usage_of(old flows, flow).entered.amount(unit)
        + if meter is :entry(_) { amount_of(tallies, flow, unit) } else { 0 }
  }

  claim every flow: Flow, unit: Unit {
    usage_of(flows, flow).delivered.amount(unit)
      == usage_of(old flows, flow).delivered.amount(unit)
        + if meter is :exit(_) { amount_of(tallies, flow, unit) } else { 0 }
  }

  for flow, tally in tallies {
    invariant every other: Flow, unit: Unit {
      spec added = if _rest.has(other) { 0 } else { amount_of(tallies, other, unit) }
      spec before = usage_of(old flows, other)
      usage_of(flows, other).entered.amount(unit)
          == before.entered.amount(unit) + (if meter is :entry(_) { added } else { 0 })
        and usage_of(flows, other).delivered.amount(unit)
          == before.delivered.amount(unit) + (if meter is :exit(_) { added } else { 0 })
    }

    edit usage = flows.get_or_insert(flow, Usage {})
    match meter {
      :entry(_) => usage.entered.add(Total.of(tally))
      :exit(_) => usage.delivered.add(Total.of(tally))
    }
  }
}

// The claims above are written in terms of these definitions, which are never compiled.

pub spec fn has_traffic(reading: Reading, flow: Flow) -> Bool {
  reading is :counted(tallies) and tallies.get(flow) is some(tally) and tally != Tally {}
}

// Whether any reading from this meter had some of the flow's traffic.
internal spec fn Inbox.shows(self, meter: MeterId, flow: Flow) -> Bool {
  (@readings.get(meter) is some(reading) and has_traffic(reading, flow))
    or (@conflicting.get(meter) is some(flows) and flows.has(flow))
}

// A meter's first reading is kept, and a later one that differs from it is noted as a conflict.
// Either way, the flows that it shows are remembered.
internal spec fn Inbox.is_after_adding(
  self,
  before: Inbox,
  meter: MeterId,
  reading: Reading,
) -> Bool {
  (every other: MeterId, flow: Flow {
    @shows(other, flow)
      == (before.shows(other, flow) or (other == meter and has_traffic(reading, flow)))
  })
    and if before.readings.get(meter) is some(earlier) {
      identical(@readings, before.readings) and every other: MeterId {
        @conflicting.has(other)
          == (before.conflicting.has(other) or (other == meter and reading != earlier))
      }
    } else {
      identical(@conflicting, before.conflicting)
        and identical(
          @readings.entry_list(),
          before.readings.entry_list() + [MapEntry { key: meter, value: reading }],
        )
    }
}

internal spec fn Inbox.is_stray(self, flow: Flow, route: read Route?) -> Bool {
  any meter: MeterId { @shows(meter, flow) and not allows(route, meter) }
}

internal spec fn Inbox.entered(self, flow: Flow, unit: Unit) -> Int {
  @readings.entry_list().sum(each => entered_at(each.key, each.value, flow, unit))
}

internal spec fn Inbox.delivered(self, flow: Flow, unit: Unit) -> Int {
  @readings.entry_list().sum(each => delivered_at(each.key, each.value, flow, unit))
}

spec fn Inbox.adds_up_to(self, flows: Map<Flow, Usage>) -> Bool {
  every flow: Flow, unit: Unit {
    usage_of(flows, flow).entered.amount(unit) == @entered(flow, unit)
      and usage_of(flows, flow).delivered.amount(unit) == @delivered(flow, unit)
  }
}

// What entered can be split into whole packets that were delivered, and whole ones that were lost.
internal spec fn Inbox.is_explained_by_loss(self, flow: Flow) -> Bool {
  are_whole_packets(@delivered(flow, :packets), @delivered(flow, :bytes))
    and are_whole_packets(
      @entered(flow, :packets) - @delivered(flow, :packets),
      @entered(flow, :bytes) - @delivered(flow, :bytes),
    )
}
