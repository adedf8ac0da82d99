// Decides, from one period's readings, whether it's settled and what each flow used.

import ../metering/report { MeterId, Reading, Tally }
import ../metering/tunnel { Flow }
import ./usage { Total, Usage }

// A settled period leaves out the flows that were idle. An unverified one has no figures at all.
pub type Outcome = settled(Map<Flow, Usage>) | unverified(List<Doubt>)

// A reason why a period is unverified.
pub type Doubt = missing(MeterId) | reset(MeterId) | conflicting(MeterId) | inconsistent(Flow)

Doubt is Shown {
  fn text(self) -> Text {
    match self {
      :missing(meter) => "{meter} didn't report"
      :reset(meter) => "{meter} was reset"
      :conflicting(meter) => "{meter} sent reports that differ"
      :inconsistent(flow) => "loss can't explain the counts for flow {flow}"
    }
  }
}

// The readings that have come in for one period.
internal type Inbox {
  pub readonly readings: Map<MeterId, Reading> = Map(),
  pub readonly conflicting: Set<MeterId> = Set(),
}

internal fn Inbox.new() -> Inbox { Inbox {} }

internal fn Inbox.add(edit self, meter: MeterId, take reading: Reading) {
  claim if (old @readings).has(meter) { identical(@readings, old @readings) }
  claim if (old @readings).get(meter) == old reading { identical(self, old self) }

  if @readings.get(meter) is some(earlier) {
    if earlier != reading { @conflicting.add(meter) }
  } else {
    @readings[meter] = reading
  }
}

// Only the sums over all entries and all exits are compared, so routes don't matter.
internal fn Inbox.reconcile(self, expected: [MeterId]) -> Outcome {
  claim if result is :settled(_) {
    @conflicting.is_empty()
      and every meter in expected { @readings.get(meter) is some(:counted(_)) }
  }

  claim if result is :settled(flows) {
    every flow: Flow {
      spec usage = usage_of(flows, flow)
      usage.entered.bytes == @bytes_entered(flow)
        and usage.delivered.bytes == @bytes_delivered(flow)
    }
  }

  // Whatever the meters say, nobody is billed for more than they sent.
  claim if result is :settled(flows) {
    every _, usage in flows { usage.delivered.bytes <= usage.entered.bytes }
  }

  // A period is never unverified without cause.
  claim if result is :unverified(reasons) {
    not reasons.is_empty() and every reason in reasons {
      match reason {
        :missing(meter) => expected.has(meter) and not @readings.has(meter)
        :reset(meter) => @readings.get(meter) is some(:reset)
        :conflicting(meter) => @conflicting.has(meter)
        :inconsistent(flow) => not usage_of(@totals(), flow).is_consistent()
      }
    }
  }

  doubts = @doubts_about_meters(expected)
  if not doubts.is_empty() { return :unverified(doubts) }

  flows = @totals()
  inconsistent = flows.filter((_, usage) => not usage.is_consistent())
  if inconsistent.is_empty() { return :settled(flows) }
  :unverified(inconsistent.map((flow, _) => Doubt.inconsistent(flow)))
}

fn Inbox.doubts_about_meters(self, expected: [MeterId]) -> List<Doubt> {
  missing = expected.filter(meter => not @readings.has(meter))
  reset = @readings.filter((_, reading) => reading is :reset)
  missing.map(meter => Doubt.missing(meter))
    + reset.map((meter, _) => Doubt.reset(meter))
    + @conflicting.map(meter => Doubt.conflicting(meter))
}

fn Inbox.totals(self) -> Map<Flow, Usage> {
  claim every flow: Flow { usage_of(result, flow).entered.bytes == @bytes_entered(flow) }
  claim every flow: Flow {
    usage_of(result, flow).delivered.bytes == @bytes_delivered(flow)
  }

  var flows = Map<Flow, Usage>()
  for meter, reading in @readings {
    if reading is :counted(tallies) { add_tallies(edit flows, meter, tallies) }
  }

  flows
}

fn add_tallies(edit flows: Map<Flow, Usage>, meter: MeterId, tallies: Map<Flow, Tally>) {
  claim every flow: Flow {
    usage_of(flows, flow).entered.bytes
      == usage_of(old flows, flow).entered.bytes
        + if meter is :entry(_) { bytes_of(tallies, flow) } else { 0 }
  }

  claim every flow: Flow {
    usage_of(flows, flow).delivered.bytes
      == usage_of(old flows, flow).delivered.bytes
        + if meter is :exit(_) { bytes_of(tallies, flow) } else { 0 }
  }

  for flow, tally in tallies {
    edit usage = flows.get_or_insert(flow, Usage {})
    match meter {
      :entry(_) => usage.entered.add(Total.of(tally))
      :exit(_) => usage.delivered.add(Total.of(tally))
    }
  }
}

internal spec fn usage_of(flows: Map<Flow, Usage>, flow: Flow) -> Usage {
  flows.get(flow) else Usage {}
}

spec fn bytes_of(tallies: Map<Flow, Tally>, flow: Flow) -> Int { tallies.get(flow)?.bytes else 0 }

spec fn Inbox.bytes_entered(self, flow: Flow) -> Int {
  @readings.entry_list().sum(each => {
    if each.key is :entry(_) and each.value is :counted(tallies) {
      bytes_of(tallies, flow)
    } else {
      0
    }
  })
}

spec fn Inbox.bytes_delivered(self, flow: Flow) -> Int {
  @readings.entry_list().sum(each => {
    if each.key is :exit(_) and each.value is :counted(tallies) {
      bytes_of(tallies, flow)
    } else {
      0
    }
  })
}
