// Times one busy period, from a few flows up to as many as the header can name. Each packet goes to
// a random flow, which is the worst case for the cache.

import delivered { Entry, Exit, FlowCount, Ledger, Schedule, Tunnel, headroom, max_flows }
import random

const batch_size = 256
const batch_count = 100_000
const packet_count = batch_size * batch_count
const packet_size = 80
const frame_size = headroom + packet_size

fn main() {
  for flow_count in [1024, 65_536, max_flows] {
    for prefetches in [false, true] { time_period(flow_count, prefetches) }
  }
}

fn time_period(flow_count: FlowCount, prefetches: Bool) {
  schedule = Schedule.new(60s, max_delay: 5s, max_skew: 1s)
  booted = schedule.start_of(30_000_000)
  period = schedule.first_whole_period(booted)
  var entry = Entry.new(0, schedule, flow_count, booted)
  var exit = Exit.new(0, schedule, flow_count, booted)
  tunnel = Tunnel.between(:v6(0, 1), :v6(0, 2)) else panic("both addresses are IPv6")

  var frames = List.filled(batch_size, [u8(0); frame_size])
  for edit frame in frames {
    frame[headroom] = 0x45
    frame.store_be16(headroom + 2, packet_size)
  }

  var rng = random.new(1), admitting = 0s, delivering = 0s
  for batch in 0..batch_count {
    now = schedule.start_of(period) + batch * batch_size * 1us
    flows = List.filled_by(batch_size, _ => rng.below(flow_count))

    began = Clock.monotonic()
    if prefetches {
      for flow in flows { entry.prefetch(flow, now) }
    }

    for i, flow in flows { _ = entry.admit(edit frames[i], flow, tunnel, now + i * 1us) }
    admitted = Clock.monotonic()
    if prefetches {
      for frame in frames { exit.prefetch(frame) }
    }

    for i, frame in frames { _ = exit.deliver(frame, now + i * 1us) }
    delivering += Clock.monotonic() - admitted
    admitting += admitted - began
  }

  began = Clock.monotonic()
  drained = schedule.drained_at(period)
  var ledger = Ledger.new(schedule, [entry.id(), exit.id()], period, max_wait: 0s)
  ledger.submit(entry.report(period, drained), drained)
  ledger.submit(exit.report(period, drained), drained)
  _ = ledger.close_next(drained)
  settling = Clock.monotonic() - began

  billed = ledger.cycle.flows.values().sum(usage => usage.delivered.bytes)
  if billed != packet_count * packet_size { panic("every byte should have been billed") }
  label = "{flow_count} flows" + if prefetches { ", prefetched" } else { "" }
  Console.print(
    "{label}: admit {per_packet(admitting)}, deliver {per_packet(delivering)}, "
      + "report and settle {settling}"
  )
}

fn per_packet(total: Duration) -> Text {
  "{(total.float_seconds() * 1e9 / F64(packet_count)).to_fixed(1)} ns"
}
