// The counters for one color, in an array that's indexed by flow.

must only panic explicitly

import ./report { Tally }
import ./schedule { Period, before_all_periods }
import ./tunnel { Flow, PacketSize, Refusal, max_flows }

// A meter counts the flows from 0 up to, but not including, this.
pub type FlowCount = Int where 0 <= it <= max_flows

// A counter names its batch, and starts again with the first packet of a later one. So a bank drops
// all its counts by starting a batch, with nothing to sweep. Batches are numbered in order, and not
// by their period, so that no clock can bring an old count back.
type Counter { batch: Int, tally: Tally }

internal type Bank {
  counters: List<Counter>,
  batch: Int = 1,
  pub readonly period: Period = before_all_periods,
  is_read: Bool = false,
} where counters.size <= max_flows
  claim every counter in @counters { counter.batch <= @batch }

const unused = Counter { batch: 0, tally: Tally {} }

internal fn Bank.new(flow_count: FlowCount) -> Bank {
  claim every flow: Flow, period: Period { result.tally(flow, period) == Tally {} }
  claim every flow: Flow, period: Period { result.accepts(flow, period) == (flow < flow_count) }

  Bank { counters: List.filled(flow_count, unused) }
}

internal fn Bank.flow_count(self) -> FlowCount { @counters.size }

internal fn Bank.count(edit self, flow: Flow, period: Period, size: PacketSize) fails Refusal {
  spec before = (old self).tally(flow, period)

  claim succeeds == (old self).accepts(flow, period)
  claim if fails { identical(self, old self) }
  claim if succeeds {
    @period == period and @tally(flow, period).packets == before.packets + 1
  }

  claim if succeeds { @tally(flow, period).bytes == before.bytes + size }
  claim every other: Flow {
    other == flow or @tally(other, period) == (old self).tally(other, period)
  }

  claim every other: Flow { @accepts(other, period) == (old self).accepts(other, period) }

  if flow >= @counters.size { fail :unknown_flow }
  if period > @period { @start(period) } else if period < @period or @is_read { fail :late }

  edit counter = @counters[flow]
  if counter.batch != @batch { counter = Counter { batch: @batch, tally: Tally {} } }
  counter.tally.packets += 1
  counter.tally.bytes = counter.tally.bytes.checked_add(u64(size))
    else panic("a flow carries less than 2^64 bytes in a period")
}

internal fn Bank.prefetch(self, flow: Flow) { @counters.prefetch(flow) }

// Returns a period's tallies, which are then final. Returns none if a later period has taken over.
internal fn Bank.read(edit self, period: Period) -> Map<Flow, Tally>? {
  claim (result is none) == (period < old @period)
  claim every flow: Flow { not @accepts(flow, period) }
  claim if result is some(tallies) {
    every flow: Flow {
      (tallies.get(flow) else Tally {}) == (old self).tally(flow, period)
    }
  }

  if period < @period { return none }
  if period > @period { @start(period) }
  @is_read = true

  var tallies = Map<Flow, Tally>()
  for flow, counter in @counters {
    invariant every other: Flow {
      (tallies.get(other) else Tally {})
        == if other < flow { @tally(other, period) } else { Tally {} }
    }

    if counter.batch == @batch { tallies[flow] = counter.tally }
  }

  tallies
}

internal fn Bank.clear(edit self) { @batch += 1 }

// Makes it as good as new, so that it takes any period again.
internal fn Bank.renew(edit self) { @start(before_all_periods) }

fn Bank.start(edit self, period: Period) {
  @clear()
  @period = period
  @is_read = false
}

internal spec fn Bank.tally(self, flow: Flow, period: Period) -> Tally {
  if period == @period and @counters.get(flow) is some(counter) and counter.batch == @batch {
    counter.tally
  } else {
    Tally {}
  }
}

internal spec fn Bank.accepts(self, flow: Flow, period: Period) -> Bool {
  flow < @counters.size and (period > @period or (period == @period and not @is_read))
}
