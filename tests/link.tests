// The smallest network, for the tests that follow a packet from its entry to a bill. Period 10 runs
// from 600 to 660, and drains at 666.

import delivered { ClosedPeriod, Entry, Exit, Ledger, MeterId, Period }
import ./helpers { at, minutes, send }

pub fn new_entry(now: Moment, number: Int = 1) -> Entry {
  Entry.new(number, minutes(), flow_count: 100, now: now)
}

pub fn new_exit(now: Moment, number: Int = 1) -> Exit {
  Exit.new(number, minutes(), flow_count: 100, now: now)
}

// Entry 1, exit 1 and their ledger, which starts at period 10.
pub data Link {
  entry: Entry = new_entry(at(590)),
  exit: Exit = new_exit(at(590)),
  ledger: Ledger = Ledger.new(minutes(), [:entry(1), :exit(1)], 10, max_wait: 30s),
}

// The packet takes a second to cross.
pub fn Link.carry(edit self, now: Moment) { _ = @exit.deliver(send(edit @entry, now), now + 1s) }

// Reads the last period that has drained by the meter's `clock`, and hands the report in at once.
// `now` is the right time, which the ledger keeps.
pub fn Link.read(edit self, meter: MeterId, clock: Moment, now: Moment) {
  period = minutes().last_drained(clock)
  report = match meter {
    :entry(_) => @entry.report(period, clock)
    :exit(_) => @exit.report(period, clock)
  }

  @ledger.submit(report, now)
}

pub fn Link.read_both(edit self, now: Moment) {
  @read(@entry.id(), clock: now, now: now)
  @read(@exit.id(), clock: now, now: now)
}

// Reads both meters just as a period drains, and tries to close it.
pub fn Link.close(edit self, period: Period) -> ClosedPeriod? {
  now = minutes().drained_at(period)
  @read_both(now)
  @ledger.close_next(now)
}

// Closes every period that's due, and returns their numbers.
pub fn Link.close_all(edit self, now: Moment) -> List<Int> {
  var periods = List<Int>()
  while @ledger.close_next(now) is some(closed) { periods.push(closed.period) }
  periods
}
