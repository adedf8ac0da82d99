// Decides, from one period's readings, which flows are settled and what each one used.

import ../metering/history { are_whole_packets }
import ../metering/report { MeterId, Reading, Tally, Unit, amount_of, delivered_at, entered_at }
import ../metering/schedule { Period }
import ../metering/tunnel { Flow }
import ./usage { Total, Usage }

// What became of each flow in one period.
pub type ClosedPeriod {
  pub readonly period: Period,
  // The usage of each flow that settled, unless it was idle. An unverified one has no figures.
  pub readonly flows: Map<Flow, Usage>,
  internal readonly meter_doubts: List<Doubt>,
  // The flows that may use no bad meter, but whose counts loss can't explain.
  internal readonly inconsistent: Set<Flow>,
}

// Whether every flow settled, and no meter was bad.
pub fn ClosedPeriod.is_settled(self) -> Bool {
  @meter_doubts.is_empty() and @inconsistent.is_empty()
}

// All of its reasons: those of entries, of exits and then of flows, each by number.
pub fn ClosedPeriod.doubts(self) -> List<Doubt> {
  @meter_doubts + @inconsistent.keys().sorted().map(flow => Doubt.inconsistent(flow))
}

// Why a flow is unverified, in the same order. It's empty if the flow settled.
pub fn ClosedPeriod.doubts_about(self, flow: Flow) -> List<Doubt> {
  if @inconsistent.has(flow) { [:inconsistent(flow)] } else { @meter_doubts }
}

// A reason why a flow is unverified in a period.
pub type Doubt = missing(MeterId) | reset(MeterId) | conflicting(MeterId) | inconsistent(Flow)

Doubt is Shown {
  fn text(self) -> Text {
    match self {
      :missing(meter) => "{meter} didn't report"
      :reset(meter) => "{meter} was reset"
      :conflicting(meter) => "{meter} sent reports that differ"
      :inconsistent(flow) => "loss can't explain the counts for flow {flow}"
    }
  }
}

// Entries come first, then exits and then flows, each by number.
fn Doubt.rank(self) -> (Int, Int, Bool) {
  match self {
    :missing(meter) | :reset(meter) | :conflicting(meter) => match meter {
      :entry(number) => (0, number, self is :conflicting(_))
      :exit(number) => (1, number, self is :conflicting(_))
    }
    :inconsistent(flow) => (2, flow, false)
  }
}

// The readings that have come in for one period.
internal type Inbox {
  pub readonly readings: Map<MeterId, Reading> = Map(),
  pub readonly conflicting: Set<MeterId> = Set(),
}

internal fn Inbox.new() -> Inbox {
  claim result.readings.is_empty() and result.conflicting.is_empty()

  Inbox {}
}

internal fn Inbox.add(edit self, meter: MeterId, take reading: Reading) {
  claim @is_after_adding(old self, meter, old reading)
  claim if (old @readings).get(meter) == old reading { identical(self, old self) }

  if @readings.get(meter) is some(earlier) {
    if earlier != reading { @conflicting.add(meter) }
  } else {
    @readings[meter] = reading
  }
}

// A meter's first reading is kept, and a later one that differs from it is noted as a conflict.
internal spec fn Inbox.is_after_adding(
  self,
  before: Inbox,
  meter: MeterId,
  reading: Reading,
) -> Bool {
  if before.readings.get(meter) is some(earlier) {
    identical(@readings, before.readings) and every other: MeterId {
      @conflicting.has(other)
        == (before.conflicting.has(other) or (other == meter and reading != earlier))
    }
  } else {
    identical(@conflicting, before.conflicting)
      and identical(
        @readings.entry_list(),
        before.readings.entry_list() + [MapEntry { key: meter, value: reading }],
      )
  }
}

// A flow's sums are over all entries and all exits, so it may move between them at any time.
internal fn Inbox.reconcile(self, period: Period, expected: [MeterId]) -> ClosedPeriod {
  claim result.period == period and @is_billed_by(result)
  claim every flow: Flow, doubt: Doubt {
    result.doubts_about(flow).has(doubt) == @has_cause(expected, flow, doubt)
  }

  // Whatever the meters say, nobody is billed for more than they sent.
  claim every _, usage in result.flows {
    usage.delivered.bytes <= usage.entered.bytes
      and usage.delivered.packets <= usage.entered.packets
  }

  meter_doubts = @doubts_about_meters(expected)
  var flows = if meter_doubts.is_empty() { @totals() } else { Map() }
  inconsistent = Set.of(flows.filter((_, usage) => not usage.is_consistent()).keys())
  flows.retain((_, usage) => usage.is_consistent() and usage != Usage {})
  ClosedPeriod { period, flows, meter_doubts, inconsistent }
}

spec fn Inbox.has_cause(self, expected: [MeterId], flow: Flow, doubt: Doubt) -> Bool {
  if doubt is not :inconsistent(other) { return @is_meter_doubt(expected, doubt) }
  other == flow
    and not @is_explained_by_loss(flow)
    and every each: Doubt { not @is_meter_doubt(expected, each) }
}

spec fn Inbox.is_meter_doubt(self, expected: [MeterId], doubt: Doubt) -> Bool {
  match doubt {
    :missing(meter) => expected.has(meter) and not @readings.has(meter)
    :reset(meter) => @readings.get(meter) is some(:reset)
    :conflicting(meter) => @conflicting.has(meter)
    :inconsistent(_) => false
  }
}

// A flow that settled has the sums of the readings, and one that didn't has no figures.
internal spec fn Inbox.is_billed_by(self, closed: ClosedPeriod) -> Bool {
  every flow: Flow, unit: Unit {
    if closed.doubts_about(flow).is_empty() {
      usage_of(closed.flows, flow).entered.amount(unit) == @entered(flow, unit)
        and usage_of(closed.flows, flow).delivered.amount(unit) == @delivered(flow, unit)
    } else {
      not closed.flows.has(flow)
    }
  }
}

fn Inbox.doubts_about_meters(self, expected: [MeterId]) -> List<Doubt> {
  missing = expected.filter(meter => not @readings.has(meter))
  reset = @readings.filter((_, reading) => reading is :reset)
  doubts = missing.map(meter => Doubt.missing(meter))
    + reset.map((meter, _) => Doubt.reset(meter))
    + @conflicting.map(meter => Doubt.conflicting(meter))
  doubts.sorted_by(doubt => doubt.rank())
}

fn Inbox.totals(self) -> Map<Flow, Usage> {
  claim @adds_up_to(result)

  var flows = Map<Flow, Usage>()
  spec var done = 0
  for meter, reading in @readings {
    invariant every flow: Flow, unit: Unit {
      usage_of(flows, flow).entered.amount(unit)
        == @readings.entry_list()[..done].sum(each => entered_at(each.key, each.value, flow, unit))
    }

    invariant every flow: Flow, unit: Unit {
      usage_of(flows, flow).delivered.amount(unit) == @readings.entry_list()[..done]
        .sum(each => delivered_at(each.key, each.value, flow, unit))
    }

    if reading is :counted(tallies) { add_tallies(edit flows, meter, tallies) }
    spec done += 1
  }

  flows
}

fn add_tallies(edit flows: Map<Flow, Usage>, meter: MeterId, tallies: Map<Flow, Tally>) {
  claim every flow: Flow, unit: Unit {
    usage_of(flows, flow).entered.amount(unit)
      == usage_of(old flows, flow).entered.amount(unit)
        + if meter is :entry(_) { amount_of(tallies, flow, unit) } else { 0 }
  }

  claim every flow: Flow, unit: Unit {
    usage_of(flows, flow).delivered.amount(unit)
      == usage_of(old flows, flow).delivered.amount(unit)
        + if meter is :exit(_) { amount_of(tallies, flow, unit) } else { 0 }
  }

  for flow, tally in tallies {
    invariant every other: Flow, unit: Unit {
      spec added = if _rest.has(other) { 0 } else { amount_of(tallies, other, unit) }
      spec before = usage_of(old flows, other)
      usage_of(flows, other).entered.amount(unit)
          == before.entered.amount(unit) + (if meter is :entry(_) { added } else { 0 })
        and usage_of(flows, other).delivered.amount(unit)
          == before.delivered.amount(unit) + (if meter is :exit(_) { added } else { 0 })
    }

    edit usage = flows.get_or_insert(flow, Usage {})
    match meter {
      :entry(_) => usage.entered.add(Total.of(tally))
      :exit(_) => usage.delivered.add(Total.of(tally))
    }
  }
}

internal spec fn usage_of(flows: Map<Flow, Usage>, flow: Flow) -> Usage {
  flows.get(flow) else Usage {}
}

internal spec fn Inbox.entered(self, flow: Flow, unit: Unit) -> Int {
  @readings.entry_list().sum(each => entered_at(each.key, each.value, flow, unit))
}

internal spec fn Inbox.delivered(self, flow: Flow, unit: Unit) -> Int {
  @readings.entry_list().sum(each => delivered_at(each.key, each.value, flow, unit))
}

spec fn Inbox.adds_up_to(self, flows: Map<Flow, Usage>) -> Bool {
  every flow: Flow, unit: Unit {
    usage_of(flows, flow).entered.amount(unit) == @entered(flow, unit)
      and usage_of(flows, flow).delivered.amount(unit) == @delivered(flow, unit)
  }
}

// What entered can be split into whole packets that were delivered, and whole ones that were lost.
internal spec fn Inbox.is_explained_by_loss(self, flow: Flow) -> Bool {
  are_whole_packets(@delivered(flow, :packets), @delivered(flow, :bytes))
    and are_whole_packets(
      @entered(flow, :packets) - @delivered(flow, :packets),
      @entered(flow, :bytes) - @delivered(flow, :bytes),
    )
}
