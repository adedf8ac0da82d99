// Meters whose clocks are far out. Period 10 runs from 600 to 660, and drains at 666.

import delivered { ClosedPeriod, Doubt, Entry, Flow, Period, Reading, Usage }
import ./helpers { at, counted, is_void, minutes, send, usage_of_packets }
import ./link { Link, new_entry, new_exit }

fn settles_one_packet(closed: ClosedPeriod?) -> Bool {
  flows = Map<Flow, Usage>.of_pairs([(7, usage_of_packets(entered: 1, delivered: 1))])
  closed is some(period) and period.is_settled() and period.flows == flows
}

test "a restart with the clock at 1970 makes its period unverified" {
  var link = Link {}
  link.carry(at(610))
  link.exit = new_exit(at(0))
  link.carry(at(630))
  expect is_void(link.close(10), [:reset(:exit(1))])
  link.carry(at(670))
  expect settles_one_packet(link.close(11))
}

test "one wild time cuts nobody off" {
  var link = Link {}
  for seconds in [610, 6_000_000, 612] { _ = send(edit link.entry, at(seconds)) }
  expect is_void(link.close(10), [:reset(:entry(1))])
  link.carry(at(670))
  expect settles_one_packet(link.close(11))
  link.carry(at(730))
  expect settles_one_packet(link.close(12))
}

fn read_drained(edit entry: Entry, period: Period) -> Reading {
  entry.report(period, minutes().drained_at(period)).reading
}

fn idle() -> Reading { :counted(Map()) }

test "a step forward is a leap only if it's more than three periods" {
  (made, reading) = each((at(430), counted(1, 100)), (at(430) - 1us, Reading.reset))
  var entry = new_entry(made)
  _ = send(edit entry, at(610))
  expect read_drained(edit entry, 10) == reading
}

test "a step back is a leap only if it's more than three periods" {
  var entry = new_entry(at(720))
  _ = send(edit entry, at(790))
  _ = send(edit entry, at(779))
  expect send(edit entry, at(599)) fails :late
  expect send(edit entry, at(599) - 1us) succeeds
}

test "a leap spoils the next period if a wrongly colored packet could still reach it" {
  (now, reading) = each((at(653), Reading.reset), (at(653) - 1us, idle()))
  var entry = new_entry(at(0))
  _ = send(edit entry, now)
  expect read_drained(edit entry, 10) == :reset
  expect read_drained(edit entry, 11) == reading
  expect read_drained(edit entry, 12) == idle()
}

test "neither a call that fails nor a prefetch is a leap" {
  var link = Link {}
  wild = at(6_000_000)
  link.carry(at(610))
  expect send(edit link.entry, wild, flow: 100) fails :unknown_flow
  expect link.entry.report(100_000, wild) fails :not_drained
  link.entry.prefetch(7, wild)

  frame = send(edit link.entry, at(612))
  expect link.exit.deliver(frame, wild + 90s) fails :late
  _ = link.exit.deliver(frame, at(613))
  expect read_drained(edit link.entry, 10) == counted(2, 200)
  expect link.exit.report(10, at(666)).reading == counted(2, 200)
}

test "an idle meter that's read every period never leaps" {
  var exit = new_exit(at(590))
  for period in 10..=20 {
    expect exit.report(period, minutes().drained_at(period)).reading == idle()
  }
}

test "a new idle meter can leap unless it's read before its first whole period" {
  (first_read, reading) = each((11, idle()), (12, Reading.reset))
  var exit = new_exit(at(653))
  for period in first_read..12 { _ = exit.report(period, minutes().drained_at(period)) }
  expect exit.report(12, at(838)).reading == reading
}

test "a meter that's neither used nor read for over three periods leaps" {
  var exit = new_exit(at(590))
  expect exit.report(12, at(786)).reading == :reset
  expect exit.report(13, at(846)).reading == :reset
  expect exit.report(14, at(906)).reading == idle()
}

test "a count from a wrong time is gone when that period really comes" {
  var entry = new_entry(at(590))
  for seconds in [610, 850, 612] { _ = send(edit entry, at(seconds)) }
  expect read_drained(edit entry, 10) == :reset
  for period in 11..=13 { expect read_drained(edit entry, period) == idle() }
  _ = send(edit entry, at(850))
  expect read_drained(edit entry, 14) == counted(1, 100)
}

test "a smaller step back doesn't reopen a period" {
  var entry = new_entry(at(590))
  for seconds in [610, 730] { _ = send(edit entry, at(seconds)) }
  expect send(edit entry, at(612)) fails :late
}

type Call = make | count | report | reset

// Makes the call on both meters.
fn Link.call(edit self, call: Call, now: Moment) {
  match call {
    :make => {
      @entry = new_entry(now)
      @exit = new_exit(now)
    }
    :count => _ = @exit.deliver(send(edit @entry, now), now)
    :report => {
      _ = @entry.report(minutes().last_drained(now), now)
      _ = @exit.report(minutes().last_drained(now), now)
    }
    :reset => {
      @entry.reset(now)
      @exit.reset(now)
    }
  }
}

type Second = Int where 0 <= it < 120
type NearError = Int where -400 <= it <= 400
type WrongTime = out_by(NearError) | wild(Moment)

test "one wrong time refuses timely packets for at most three periods" (
  second: Second,
  wrong: WrongTime,
) {
  var link = Link {}
  now = at(600 + second)
  link.carry(now - 1s)
  wrong_time = match wrong {
    :out_by(seconds) => now + seconds * 1s
    :wild(time) => time
  }

  link.call(each(Call.all), wrong_time) catch _ {}  // This call isn't timely, so it may fail.

  for seconds in 0..480 {
    link.carry(now + seconds * 1s) catch :late { expect seconds < 180 }
  }
}

test "a wrongly colored packet hides a loss only if its entry has left the route" {
  (moved_in, is_unverified) = each((10, false), (11, true))
  var link = Link {}, backup = new_entry(at(590), number: 2)
  link.ledger.enroll(backup.id(), from: 11)
  link.ledger.set_route(7, [:entry(1), :exit(1), :entry(2)], from: 9)
  link.ledger.set_route(7, [:entry(2), :exit(1)], from: moved_in)

  _ = link.exit.deliver(send(edit link.entry, at(70)), at(660))  // It really enters at 656.
  link.entry.reset(at(657))
  _ = link.close(10)
  _ = send(edit backup, at(670))  // This one is dropped.
  link.ledger.submit(backup.report(11, at(726)), at(726))
  closed = link.close(11) else panic("every report is in")
  expect closed.doubts_about(7) == if is_unverified { [Doubt.reset(:entry(1))].list() } else { [] }
  expect closed.flows.has(7) == not is_unverified
}
