// Meters whose clocks are far out. Period 10 runs from 600 to 660, and drains at 666.

import delivered { Entry, Exit, Flow, Ledger, Outcome, Period, Total, Usage }
import ./helpers { at, backbone, ipv4_packet, minutes, with_headroom }

fn new_entry(now: Moment) -> Entry { Entry.new(1, minutes(), flow_count: 100, now: now) }

fn new_exit(now: Moment) -> Exit { Exit.new(1, minutes(), flow_count: 100, now: now) }

fn send(edit entry: Entry, now: Moment, flow: Flow = 7) -> List<u8> {
  var frame = with_headroom(ipv4_packet(100))
  _ = entry.admit(edit frame, flow, backbone(), now)
  frame
}

type Link { entry: Entry, exit: Exit, ledger: Ledger }

fn Link.new() -> Link {
  ledger = Ledger.new(minutes(), [:entry(1), :exit(1)], 10, max_wait: 30s)
  Link { entry: new_entry(at(590)), exit: new_exit(at(590)), ledger }
}

// The packet takes a second to cross.
fn Link.carry(edit self, now: Moment) { _ = @exit.deliver(send(edit @entry, now), now + 1s) }

fn Link.close(edit self, period: Period) -> Outcome? {
  now = minutes().drained_at(period)
  @ledger.submit(@entry.report(period, now))
  @ledger.submit(@exit.report(period, now))
  @ledger.close_next(now)?.outcome
}

fn one_packet_delivered() -> Outcome {
  total = Total { packets: 1, bytes: 100 }
  :settled(Map<Flow, Usage>.of_pairs([(7, Usage { entered: total, delivered: total })]))
}

test "a restart with the clock at 1970 makes its period unverified" {
  var link = Link.new()
  link.carry(at(610))
  link.exit = new_exit(at(0))
  link.carry(at(630))
  expect link.close(10) == :unverified([:reset(:exit(1))])
  link.carry(at(670))
  expect link.close(11) == one_packet_delivered()
}

test "one wild time cuts nobody off" {
  var link = Link.new()
  for seconds in [610, 6_000_000, 612] { _ = send(edit link.entry, at(seconds)) }
  expect link.close(10) == :unverified([:reset(:entry(1))])
  link.carry(at(670))
  expect link.close(11) == one_packet_delivered()
  link.carry(at(730))
  expect link.close(12) == one_packet_delivered()
}

type Call = make | count | report | reset

// Makes the call on both meters.
fn Link.call(edit self, call: Call, now: Moment) {
  match call {
    :make => {
      @entry = new_entry(now)
      @exit = new_exit(now)
    }
    :count => _ = @exit.deliver(send(edit @entry, now), now)
    :report => {
      _ = @entry.report(minutes().last_drained(now), now)
      _ = @exit.report(minutes().last_drained(now), now)
    }
    :reset => {
      @entry.reset(now)
      @exit.reset(now)
    }
  }
}

type Second = Int where 0 <= it < 120
type NearError = Int where -400 <= it <= 400
type WrongTime = out_by(NearError) | wild(Moment)

test "one wrong time refuses timely packets for at most three periods" (
  second: Second,
  wrong: WrongTime,
) {
  var link = Link.new()
  now = at(600 + second)
  link.carry(now - 1s)
  wrong_time = match wrong {
    :out_by(seconds) => now + seconds * 1s
    :wild(time) => time
  }

  link.call(each(Call.all), wrong_time) catch _ {}  // This call isn't timely, so it may fail.

  for seconds in 0..480 {
    link.carry(now + seconds * 1s) catch :late { expect seconds < 180 }
  }
}
