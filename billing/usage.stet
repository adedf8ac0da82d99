// A flow's traffic, added up over meters and periods.

import ../metering/report { Tally, Unit }
import ../metering/tunnel { Flow, max_packet_size, min_packet_size }

// These are wider than a meter's counters, so no report's figures can overflow them.
pub data Total { packets: i128 = 0, bytes: i128 = 0 }

internal fn Total.of(tally: Tally) -> Total { Total { packets: tally.packets, bytes: tally.bytes } }

internal fn Total.add(edit self, other: Total) {
  @packets += other.packets
  @bytes += other.bytes
}

// As statements and invoices word it. A Total isn't Shown, so callers' own text shows its fields.
internal fn Total.in_words(self) -> Text {
  noun = if @packets == 1 { "packet" } else { "packets" }
  "{@bytes} bytes, {@packets} {noun}"
}

// Whether packets of the sizes that a meter counts can add up to this.
fn Total.is_possible(self) -> Bool {
  @packets * min_packet_size <= @bytes <= @packets * max_packet_size
}

internal spec fn Total.amount(self, unit: Unit) -> Int {
  match unit {
    :packets => @packets
    :bytes => @bytes
  }
}

// `delivered.bytes` is the amount to bill.
pub data Usage { entered: Total = Total {}, delivered: Total = Total {} }

internal fn Usage.add(edit self, other: Usage) {
  @entered.add(other.entered)
  @delivered.add(other.delivered)
}

pub fn Usage.lost(self) -> Total {
  claim @entered.bytes == @delivered.bytes + result.bytes
  claim @entered.packets == @delivered.packets + result.packets

  Total { packets: @entered.packets - @delivered.packets, bytes: @entered.bytes - @delivered.bytes }
}

// With a Unit, lets one claim cover all of a usage's figures.
pub spec type Column = entered | delivered | lost

internal spec fn Usage.amount(self, column: Column, unit: Unit) -> Int {
  match column {
    :entered => @entered.amount(unit)
    :delivered => @delivered.amount(unit)
    :lost => @entered.amount(unit) - @delivered.amount(unit)
  }
}

// False if dropped packets can't be the reason for the difference between the two ends.
internal fn Usage.is_consistent(self) -> Bool { @delivered.is_possible() and @lost().is_possible() }

// A flow that isn't listed was idle.
internal spec fn usage_of(flows: Map<Flow, Usage>, flow: Flow) -> Usage {
  flows.get(flow) else Usage {}
}
