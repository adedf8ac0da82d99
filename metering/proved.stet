// This file is only here for its proof, which is about an entry and an exit together.

import ./edge { Entry, Exit }
import ./schedule { both_ends_agree }
import ./tunnel { Flow, Tunnel }

// A packet that any entry admitted, and that reaches any exit unchanged and in time, is delivered.
// Both ends count the same bytes for it, under the same flow and period.
pub fn carry(
  edit entry: Entry,
  edit exit: Exit,
  edit frame: [u8],
  flow: Flow,
  tunnel: Tunnel,
  entered: Moment,
  arrived: Moment,
) {
  proved require entry.meter.schedule == exit.meter.schedule
  proved require entry.meter.schedule.is_timely(entered, arrived)
  proved require exit.meter.accepts(flow, entry.meter.schedule.period_at(entered))

  spec period = (old entry).meter.schedule.period_at(entered)
  claim succeeds
  claim entry.meter.tally(flow, period).bytes - (old entry).meter.tally(flow, period).bytes
    == exit.meter.tally(flow, period).bytes - (old exit).meter.tally(flow, period).bytes

  size = entry.admit(edit frame, flow, tunnel, entered) catch _ { return }
  proof both_ends_agree(entry.meter.schedule, entered, arrived)
  delivery = exit.deliver(frame[..size], arrived)
  prove delivery.flow == flow and delivery.period == period
}
