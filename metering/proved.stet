// This file is only here for its proofs, which are about entries and exits together.

import ./bank { FlowCount }
import ./edge { Entry, Exit }
import ./history { Packet, traffic_in }
import ./meter { Meter }
import ./report { MeterId, Report, Tally, Unit, delivered_in, entered_in }
import ./schedule { Color, Period, Schedule, both_ends_agree }
import ./tunnel {
  Flow, Mark, Tunnel, are_transit_headers, carries, fits_in_tunnel, inner_packet, is_as_admitted,
  is_forwarded, stated_size,
}

// What may happen to a frame between its entry and its exit: routers rewrite its IPv6 header, add
// headers after that, and pad the end.
pub type Transit { outer: [u8; 40], added: List<u8>, padding: List<u8> }
  claim @outer[0] >> 4 == 6 and are_transit_headers(@outer[6], @added)

fn Transit.forward(self, frame: [u8]) -> List<u8> {
  proved require is_as_admitted(frame) and @has_room_for(frame[48..])

  claim is_forwarded(result, @added.size) and inner_packet(result, @added.size) == frame[48..]
  claim every mark: Mark { carries(result[@added.size..], mark) == carries(frame, mark) }

  var forwarded = @outer[..] + @added + frame[40..] + @padding
  forwarded.store_be16(4, u16(@added.size + frame.size - 40))
  forwarded
}

// The outer header's length has 16 bits, so a router has to drop a frame that outgrows them.
spec fn Transit.has_room_for(self, packet: [u8]) -> Bool {
  not fits_in_tunnel(packet) or @added.size + 8 + stated_size(packet) <= 0xffff
}

// A packet that any entry admitted, and that reaches any exit in time by any path, is delivered.
// Both ends count just its own bytes, under the same flow and period.
pub fn carry(
  edit entry: Entry,
  edit exit: Exit,
  edit frame: [u8],
  flow: Flow,
  tunnel: Tunnel,
  transit: Transit,
  entered: Moment,
  arrived: Moment,
) {
  spec sent = (old frame).slice(48, (old frame).size) else []
  spec period = (old entry).meter.schedule.period_at(entered)
  spec entry_before = (old entry).meter.as_of(entered)
  spec exit_before = (old exit).meter.as_of(arrived)
  spec is_admitted = fits_in_tunnel(sent) and entry_before.accepts(flow, period)
  spec packet = Packet { flow, period, size: stated_size(sent) }

  proved require entry.meter.schedule == exit.meter.schedule
  proved require entry.meter.schedule.is_timely(entered, arrived)
  proved require exit_before.accepts(flow, period)
  proved require transit.has_room_for(sent)

  claim succeeds
  claim if is_admitted {
    entry.meter.tally(flow, period).bytes - entry_before.tally(flow, period).bytes
      == exit.meter.tally(flow, period).bytes - exit_before.tally(flow, period).bytes
  }

  claim if is_admitted {
    entry.meter.history == entry_before.history + [packet]
      and exit.meter.history == exit_before.history + [packet]
  } else {
    identical(entry, old entry) and identical(exit, old exit)
  }

  size = entry.admit(edit frame, flow, tunnel, entered) catch _ { return }
  forwarded = transit.forward(frame[..size])
  proof both_ends_agree(entry.meter.schedule, entered, arrived)
  delivery = exit.deliver(forwarded, arrived)
  prove delivery.flow == flow and delivery.period == period
}

// A leap leaves no count, reading or reset behind. It spoils the periods that have begun, and any
// other that a packet from before the leap could still be counted in.
pub proof fn a_leap_starts_again(meter: Meter, now: Moment, flow: Flow, period: Period) {
  require meter.leaps_at(now)

  spec after = meter.as_of(now)
  spec schedule = meter.schedule
  claim after.id == meter.id and after.schedule == schedule and after.history.is_empty()
  claim after.tally(flow, period) == Tally {} and not after.has_moved_past(period)
  claim after.accepts(flow, period) == (flow < meter.flow_count())
  claim (period < after.first_whole_period) == schedule.is_spoiled_by_start(period, now)
  claim if schedule.may_have_begun(period, now) { period < after.first_whole_period }
}

// Whatever color a timely packet got before its entry's leap, it's counted in a spoiled period.
// `entered` is the time that the entry should have read.
pub proof fn a_leap_outlasts_wrong_colors(
  schedule: Schedule,
  color: Color,
  entered: Moment,
  leapt: Moment,
  arrived: Moment,
) {
  require entered <= leapt and schedule.is_timely(entered, arrived)

  claim if schedule.period_of_arrival(color, arrived) is some(period) {
    period < schedule.first_whole_period(leapt)
  }
}

// The same holds if the entry is made anew.
pub proof fn a_restart_outlasts_wrong_colors(
  number: Int,
  schedule: Schedule,
  flow_count: FlowCount,
  color: Color,
  entered: Moment,
  made: Moment,
  arrived: Moment,
) {
  require entered <= made and schedule.is_timely(entered, arrived)

  claim if schedule.period_of_arrival(color, arrived) is some(period) {
    period < Entry.new(number, schedule, flow_count, made).meter.first_whole_period
  }
}

// It will count any timely packet from this time on.
spec fn is_open_from(meter: Meter, time: Moment) -> Bool {
  every flow: Flow, period: Period {
    if flow < meter.flow_count() and not meter.schedule.has_drained(period, time) {
      meter.accepts(flow, period)
    }
  }
}

// `after` is what any call, at any time, makes of `before`. If the clock is right again at `now`,
// timely packets are counted from three periods later at most.
pub proof fn a_wrong_time_wears_off(before: Meter, after: Meter, now: Moment) {
  require is_open_from(before, now) and after.continues(before.as_of(after.last_call))

  claim is_open_from(after.as_of(now), now + after.schedule.period_length * 3)

  // The calls that lead up to such a time never put it off.
  claim if after.last_call <= now { is_open_from(after, now) }
}

// If the previous period had begun when a meter was made or last read, no call with a right clock
// is a leap until the time to read this period is over.
pub proof fn reading_in_time_never_leaps(meter: Meter, period: Period, now: Moment) {
  spec schedule = meter.schedule

  require period <= schedule.first_not_begun(meter.last_call)
  require meter.last_call.micros() - schedule.max_skew.micros()
    <= now.micros()
    <= schedule.start_micros(period + 2) - schedule.max_skew.micros()

  claim not meter.leaps_at(now)
}

// All of a network's meters.
pub type Meters { entries: List<Entry>, exits: List<Exit> }

// If a period is whole and readable on every meter, their reports add up to all of its packets.
pub fn Meters.read_all(
  edit self,
  schedule: ProofOnly<Schedule>,
  period: Period,
  now: Moment,
) -> List<Report> {
  proved require @are_ready(schedule, period, now)

  claim succeeds and are_whole(result, (old self).ids(), schedule, period)
  claim succeeds and every flow: Flow, unit: Unit {
    entered_in(result, flow, unit) == traffic_in((old self).admitted(), flow, period, unit)
      and delivered_in(result, flow, unit) == traffic_in((old self).delivered(), flow, period, unit)
  }

  read_entries(edit @entries, schedule, period, now)
    + read_exits(edit @exits, schedule, period, now)
}

fn read_entries(
  edit entries: [Entry],
  schedule: ProofOnly<Schedule>,
  period: Period,
  now: Moment,
) -> List<Report> {
  proved require every entry in entries { is_ready(entry.meter, schedule, period, now) }

  claim succeeds and are_entry_reports(result, old entries, schedule, period)

  var reports = List<Report>()
  for at in 0..entries.size {
    invariant every later in at..entries.size { identical(entries[later], (old entries)[later]) }
    invariant are_entry_reports(reports, (old entries)[..at], schedule, period)

    reports.push(entries[at].report(period, now))
  }

  reports
}

spec fn are_entry_reports(
  reports: [Report],
  entries: [Entry],
  schedule: Schedule,
  period: Period,
) -> Bool {
  are_whole(reports, entries.map(entry => entry.meter.id), schedule, period)
    and every flow: Flow, unit: Unit {
      entered_in(reports, flow, unit) == traffic_in(admitted_by(entries), flow, period, unit)
        and delivered_in(reports, flow, unit) == 0
    }
}

spec fn admitted_by(entries: [Entry]) -> [Packet] { entries.flat_map(entry => entry.meter.history) }

fn read_exits(
  edit exits: [Exit],
  schedule: ProofOnly<Schedule>,
  period: Period,
  now: Moment,
) -> List<Report> {
  proved require every exit in exits { is_ready(exit.meter, schedule, period, now) }

  claim succeeds and are_exit_reports(result, old exits, schedule, period)

  var reports = List<Report>()
  for at in 0..exits.size {
    invariant every later in at..exits.size { identical(exits[later], (old exits)[later]) }
    invariant are_exit_reports(reports, (old exits)[..at], schedule, period)

    reports.push(exits[at].report(period, now))
  }

  reports
}

spec fn are_exit_reports(
  reports: [Report],
  exits: [Exit],
  schedule: Schedule,
  period: Period,
) -> Bool {
  are_whole(reports, exits.map(exit => exit.meter.id), schedule, period)
    and every flow: Flow, unit: Unit {
      delivered_in(reports, flow, unit) == traffic_in(delivered_by(exits), flow, period, unit)
        and entered_in(reports, flow, unit) == 0
    }
}

spec fn delivered_by(exits: [Exit]) -> [Packet] { exits.flat_map(exit => exit.meter.history) }

pub spec fn Meters.ids(self) -> [MeterId] {
  @entries.map(entry => entry.meter.id) + @exits.map(exit => exit.meter.id)
}

pub spec fn Meters.admitted(self) -> [Packet] { admitted_by(@entries) }

pub spec fn Meters.delivered(self) -> [Packet] { delivered_by(@exits) }

pub spec fn Meters.are_ready(self, schedule: Schedule, period: Period, now: Moment) -> Bool {
  @entries.all(entry => is_ready(entry.meter, schedule, period, now))
    and @exits.all(exit => is_ready(exit.meter, schedule, period, now))
}

spec fn is_ready(meter: Meter, schedule: Schedule, period: Period, now: Moment) -> Bool {
  meter.schedule == schedule
    and not meter.leaps_at(now)
    and meter.can_report(period, now)
    and period >= meter.first_whole_period
}

// There's one report for each of these meters, and it has figures for the period.
spec fn are_whole(
  reports: [Report],
  meters: [MeterId],
  schedule: Schedule,
  period: Period,
) -> Bool {
  reports.map(report => report.meter) == meters and every report in reports {
    report.schedule == schedule and report.period == period and report.reading is :counted(_)
  }
}
