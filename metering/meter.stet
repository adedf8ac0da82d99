// What entries and exits have in common: a bank for each color, and the rules for reporting them.

must only panic explicitly

import ./bank { Bank, FlowCount }
import ./history { Packet, traffic_in }
import ./report { MeterId, Report, Tally, Unit, amount_of }
import ./schedule { Period, Schedule, color_of }
import ./tunnel { Flow, Mark, PacketSize, Refusal }

internal type Meter {
  pub readonly id: MeterId,
  pub readonly schedule: Schedule,
  // The meter was made, leapt or was reset too late to have the right counts of any earlier period.
  pub readonly first_whole_period: Int,
  // The time of its last successful call, which tells whether the next one is a leap.
  pub readonly last_call: Moment,
  banks: [Bank; 2],
  // Every packet that it has counted since its latest leap, even before a reset.
  pub readonly history: ProofOnly<List<Packet>> = proof_only([]),
}
  // Any period that could be reported with figures has counted each of its packets once.
  claim every flow: Flow, period: Period {
    if period >= @first_whole_period and period >= @banks[color_of(period)].period {
      spec tally = @banks[color_of(period)].tally(flow, period)
      tally.packets == traffic_in(@history, flow, period, :packets)
        and tally.bytes == traffic_in(@history, flow, period, :bytes)
    }
  }
  claim @banks[0].flow_count() == @banks[1].flow_count()
  claim every method {
    (old self).leaps_at(@last_call) or @first_whole_period >= old @first_whole_period
  }

// Why a meter has no report for a period.
pub type Unreadable = not_drained | overwritten

Unreadable is Shown {
  fn text(self) -> Text {
    match self {
      :not_drained => "the period's packets may still be in the network"
      :overwritten => "a later period has reused the counters"
    }
  }
}

internal fn Meter.new(
  id: MeterId,
  schedule: Schedule,
  flow_count: FlowCount,
  now: Moment,
) -> Meter {
  claim result.first_whole_period == schedule.first_whole_period(now)

  Meter {
    id,
    schedule,
    first_whole_period: schedule.first_whole_period(now),
    last_call: now,
    banks: [Bank.new(flow_count), Bank.new(flow_count)],
  }
}

internal fn Meter.count(edit self, flow: Flow, period: Period, size: PacketSize, now: Moment)
    fails Refusal {
  spec before = (old self).as_of(now)

  claim succeeds == before.accepts(flow, period)
  claim if succeeds { @is_after_counting(before, Packet { flow, period, size }) }
  claim if succeeds {
    @tally(flow, period).bytes == before.tally(flow, period).bytes + size
  }

  // An overwritten period has no counts. Otherwise no other flow's count changes, and nor does any
  // count of the other color.
  claim every other: Flow, other_period: Period {
    if fails {
      @tally(other, other_period) == (old self).tally(other, other_period)
    } else if overwrites(period, other_period) {
      @tally(other, other_period) == Tally {}
    } else if color_of(other_period) != color_of(period) or other != flow {
      @tally(other, other_period) == before.tally(other, other_period)
    }
  }

  if @leaps_at(now) {
    // A refusal mustn't change anything, and this is the only one that can follow a leap.
    if flow >= @flow_count() { fail :unknown_flow }
    @leap(now)
  }

  @banks[color_of(period)].count(flow, period, size)
  @last_call = now
  @history = proof_only(@history + [Packet { flow, period, size }])
}

internal fn Meter.prefetch(self, mark: Mark) { @banks[mark.color].prefetch(mark.flow) }

internal fn Meter.report(edit self, period: Period, now: Moment) -> Report fails Unreadable {
  spec before = (old self).as_of(now)

  claim fails == (period > @schedule.last_drained(now) or before.has_moved_past(period))
  claim if succeeds { result.meter == @id and result.period == period }
  claim if succeeds { (result.reading is :reset) == (period < @first_whole_period) }
  claim if succeeds and result.reading is :counted(tallies) {
    every flow: Flow {
      (tallies.get(flow) else Tally {}) == before.tally(flow, period)
    }
  }

  if period > @schedule.last_drained(now) { fail :not_drained }
  if @leaps_at(now) { @leap(now) }
  tallies = @banks[color_of(period)].read(period) else fail :overwritten
  @last_call = now
  Report {
    meter: @id,
    schedule: @schedule,
    period,
    reading: if period < @first_whole_period { :reset } else { :counted(tallies) },
  }
}

internal fn Meter.reset(edit self, now: Moment) {
  spec before = (old self).as_of(now)

  claim @first_whole_period >= max(before.first_whole_period, @schedule.first_not_begun(now))

  // No period that loses a count can pass for whole, even if the reset sent the clock back.
  claim every flow: Flow, period: Period {
    period < @first_whole_period or @tally(flow, period) == before.tally(flow, period)
  }

  if @leaps_at(now) { @leap(now) }
  newest_used = max(@banks[0].period, @banks[1].period)
  first_untouched = max(newest_used + 1, @schedule.first_not_begun(now))
  @first_whole_period = max(@first_whole_period, first_untouched)
  @banks[0].clear()
  @banks[1].clear()
  @last_call = now
}

internal fn Meter.leaps_at(self, now: Moment) -> Bool { @schedule.is_leap(@last_call, now) }

// Leaves it as a new meter would be. A packet may be waiting, so this doesn't visit the counters.
fn Meter.leap(edit self, now: Moment) {
  proved require @leaps_at(now)

  @first_whole_period = @schedule.first_whole_period(now)
  @last_call = now
  @banks[0].renew()
  @banks[1].renew()
  @history = proof_only([])
}

internal fn Meter.flow_count(self) -> FlowCount { @banks[0].flow_count() }

// The meter that answers a call at this time. At a leap it's a new one.
internal spec fn Meter.as_of(self, now: Moment) -> Meter {
  if @leaps_at(now) { Meter.new(@id, @schedule, @flow_count(), now) } else { self }
}

internal spec fn Meter.tally(self, flow: Flow, period: Period) -> Tally {
  @banks[color_of(period)].tally(flow, period)
}

// Whether it has a counter for the flow, and has neither read the period nor moved past it.
internal spec fn Meter.accepts(self, flow: Flow, period: Period) -> Bool {
  @banks[color_of(period)].accepts(flow, period)
}

internal spec fn Meter.has_moved_past(self, period: Period) -> Bool {
  period < @banks[color_of(period)].period
}

// Entries and exits both claim these of the methods that their callers use.

internal spec fn Meter.is_new(self, flow_count: FlowCount, now: Moment) -> Bool {
  @flow_count() == flow_count
    and @last_call == now
    and @history.is_empty()
    and every flow: Flow, period: Period {
      @tally(flow, period) == Tally {}
        and @accepts(flow, period) == (flow < flow_count)
        and not @has_moved_past(period)
        and (period < @first_whole_period) == @schedule.is_spoiled_by_start(period, now)
    }
}

// Counting adds one packet. It spoils no period, and only displaces earlier ones of its color.
internal spec fn Meter.is_after_counting(self, before: Meter, packet: Packet) -> Bool {
  before.accepts(packet.flow, packet.period)
    and @history == before.history + [packet]
    and @first_whole_period == before.first_whole_period
    and every flow: Flow, other: Period {
      spec is_displaced = overwrites(packet.period, other)
      @has_moved_past(other) == (before.has_moved_past(other) or is_displaced)
        and @accepts(flow, other) == (before.accepts(flow, other) and not is_displaced)
    }
}

internal spec fn Meter.can_report(self, period: Period, now: Moment) -> Bool {
  @schedule.has_drained(period, now) and not @has_moved_past(period)
}

// A report adds up all of the period's packets, or has no figures if the meter may have missed one.
internal spec fn Meter.is_reported_by(self, report: Report) -> Bool {
  report.meter == @id and report.schedule == @schedule and match report.reading {
    :reset => report.period < @first_whole_period
    :counted(tallies) => report.period >= @first_whole_period and every flow: Flow, unit: Unit {
      (tallies.get(flow) else Tally {}) == @tally(flow, report.period)
        and amount_of(tallies, flow, unit) == traffic_in(@history, flow, report.period, unit)
    }
  }
}

// Reading a period makes it final. It changes no count that can still be read, and does nothing to
// a later period.
internal spec fn Meter.is_after_reading(self, before: Meter, period: Period) -> Bool {
  @first_whole_period == before.first_whole_period and every flow: Flow, other: Period {
    @tally(flow, other)
        == (if overwrites(period, other) { Tally {} } else { before.tally(flow, other) })
      and @has_moved_past(other) == (before.has_moved_past(other) or overwrites(period, other))
      and @accepts(flow, other)
        == (before.accepts(flow, other) and other != period and not overwrites(period, other))
  }
}

// A reset spoils the periods that have begun or been used, and the others lose no count.
internal spec fn Meter.is_after_reset(self, before: Meter, now: Moment) -> Bool {
  every flow: Flow, period: Period {
    spec is_spoiled = period < before.first_whole_period
      or @schedule.may_have_begun(period, now)
      or period <= max(before.banks[0].period, before.banks[1].period)
    (period < @first_whole_period) == is_spoiled
      and (is_spoiled or @tally(flow, period) == before.tally(flow, period))
      and @has_moved_past(period) == before.has_moved_past(period)
      and @accepts(flow, period) == before.accepts(flow, period)
  }
}

// It's the same meter as before, and has neither forgotten a reset nor reopened a period. It has
// only shut out periods that had drained by the time of its last call.
internal spec fn Meter.continues(self, before: Meter) -> Bool {
  @id == before.id
    and @schedule == before.schedule
    and @flow_count() == before.flow_count()
    and @first_whole_period >= before.first_whole_period
    and every flow: Flow, period: Period {
      if before.accepts(flow, period) {
        @accepts(flow, period) or @schedule.has_drained(period, @last_call)
      } else {
        not @accepts(flow, period)
      }
    }
}

spec fn overwrites(period: Period, earlier: Period) -> Bool {
  earlier < period and color_of(earlier) == color_of(period)
}
