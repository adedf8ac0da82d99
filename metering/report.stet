// What a meter tells the ledger. It's plain data, so the caller can carry it by any means.

import bytes { Bytes }
import ./schedule { Period, Schedule }
import ./tunnel { Flow }

// Entries and exits are numbered separately, so a router that is both can use one number.
pub type MeterId = entry(Int) | exit(Int)

pub MeterId is Bytes

MeterId is Shown {
  fn text(self) -> Text {
    match self {
      :entry(number) => "entry {number}"
      :exit(number) => "exit {number}"
    }
  }
}

// One meter's count of one flow in one period.
pub data Tally { packets: u64 = 0, bytes: u64 = 0 }

// `counted` covers the whole period, and leaves out the flows that were idle. `reset` means that
// the meter may have missed part of it, and has no figures so that none can be billed by mistake.
pub type Reading = counted(Map<Flow, Tally>) | reset

pub data Report { meter: MeterId, schedule: Schedule, period: Period, reading: Reading }

pub Report is Bytes

// Lets one claim cover both of a tally's figures.
pub spec type Unit = packets | bytes

pub spec fn amount_of(tallies: Map<Flow, Tally>, flow: Flow, unit: Unit) -> Int {
  tally = tallies.get(flow) else Tally {}
  match unit {
    :packets => tally.packets
    :bytes => tally.bytes
  }
}

pub spec fn entered_at(meter: MeterId, reading: Reading, flow: Flow, unit: Unit) -> Int {
  :counted(tallies) = reading else return 0
  if meter is :entry(_) { amount_of(tallies, flow, unit) } else { 0 }
}

pub spec fn delivered_at(meter: MeterId, reading: Reading, flow: Flow, unit: Unit) -> Int {
  :counted(tallies) = reading else return 0
  if meter is :exit(_) { amount_of(tallies, flow, unit) } else { 0 }
}

pub spec fn entered_in(reports: [Report], flow: Flow, unit: Unit) -> Int {
  reports.sum(report => entered_at(report.meter, report.reading, flow, unit))
}

pub spec fn delivered_in(reports: [Report], flow: Flow, unit: Unit) -> Int {
  reports.sum(report => delivered_at(report.meter, report.reading, flow, unit))
}
