// The two ends of the network. Entry.admit and Exit.deliver are all that runs for each packet.

must only panic explicitly

import ./bank { Bank, FlowCount }
import ./history { Packet }
import ./meter { Meter, Unreadable }
import ./report { MeterId, Report }
import ./schedule { Period, Schedule, color_of }
import ./tunnel {
  Flow, Mark, Refusal, Tunnel, carries, fits_in_tunnel, headroom, inner_packet, ip_size,
  is_as_admitted, is_forwarded, stated_size, unwrap,
}

// Colors and counts packets as they come into the network.
pub type Entry { internal readonly meter: Meter }
  claim @meter.id is :entry(_)
  claim every method { @meter.continues((old @meter).as_of(@meter.last_call)) }
  claim every method except [admit] {
    @meter.history == (old @meter).as_of(@meter.last_call).history
  }

pub fn Entry.new(number: Int, schedule: Schedule, flow_count: FlowCount, now: Moment) -> Entry {
  claim result.meter.id == :entry(number) and result.meter.schedule == schedule
  claim result.meter.is_new(flow_count, now)

  Entry { meter: Meter.new(:entry(number), schedule, flow_count, now) }
}

pub fn Entry.id(self) -> MeterId {
  claim result == @meter.id

  @meter.id
}

// Counts the IP packet at frame[headroom..], and writes the tunnel's headers in front of it.
// Returns how many of the frame's bytes to send.
pub fn Entry.admit(edit self, edit frame: [u8], flow: Flow, tunnel: Tunnel, now: Moment) -> Size
    fails Refusal {
  spec before = (old @meter).as_of(now)
  spec period = (old @meter).schedule.period_at(now)

  // It goes to the counters once, and keeps no record.
  claim Bank.count.calls.size <= 1
  claim never allocates

  claim if fails { identical(self, old self) and frame == old frame }
  claim if succeeds { @meter.last_call == now }

  // The customer's packet is all that's counted, and it isn't changed.
  claim if succeeds {
    @meter.tally(flow, period).bytes == before.tally(flow, period).bytes + result - headroom
  }

  claim if succeeds {
    headroom < result <= frame.size and frame[headroom..] == (old frame)[headroom..]
  }

  claim if succeeds { result == headroom + stated_size(frame[headroom..]) }
  claim if succeeds {
    @meter.is_after_counting(before, Packet { flow, period, size: result - headroom })
  }

  claim if succeeds {
    is_as_admitted(frame[..result])
      and carries(frame[..result], Mark { flow, color: color_of(period) })
  }

  claim succeeds
    == (frame.size >= headroom
      and fits_in_tunnel((old frame)[headroom..])
      and before.accepts(flow, period))

  if frame.size < headroom { fail :malformed }
  size = ip_size(frame[headroom..])
  current = @meter.schedule.period_at(now)
  @meter.count(flow, current, size, now)
  tunnel.wrap(edit frame, size, Mark { flow, color: color_of(current) })
  headroom + size
}

// An optional hint, which starts loading the counter that `admit` will need. Calling it for a whole
// batch of packets first lets their cache misses overlap.
pub fn Entry.prefetch(self, flow: Flow, now: Moment) {
  @meter.prefetch(Mark { flow, color: color_of(@meter.schedule.period_at(now)) })
}

// Reads a period that has drained. It can be read again until its color is next used.
pub fn Entry.report(edit self, period: Period, now: Moment) -> Report fails Unreadable {
  spec before = (old @meter).as_of(now)

  claim succeeds == before.can_report(period, now)
  claim if succeeds { result.period == period and before.is_reported_by(result) }

  claim if succeeds {
    @meter.is_after_reading(before, period) and @meter.last_call == now
  }

  claim if fails { identical(self, old self) }

  @meter.report(period, now)
}

// Wipes the counters. Every period that has begun will be reported as reset.
pub fn Entry.reset(edit self, now: Moment) {
  claim @meter.is_after_reset((old @meter).as_of(now), now) and @meter.last_call == now

  @meter.reset(now)
}

// Counts packets by their color as they leave the network. It takes any flow from any entry, so it
// needn't be told when a route changes.
pub type Exit { internal readonly meter: Meter }
  claim @meter.id is :exit(_)
  claim every method { @meter.continues((old @meter).as_of(@meter.last_call)) }
  claim every method except [deliver] {
    @meter.history == (old @meter).as_of(@meter.last_call).history
  }

// The customer's packet, which is borrowed from the frame that it came in.
pub data Delivery { flow: Flow, period: Period, packet: [u8] }

pub fn Exit.new(number: Int, schedule: Schedule, flow_count: FlowCount, now: Moment) -> Exit {
  claim result.meter.id == :exit(number) and result.meter.schedule == schedule
  claim result.meter.is_new(flow_count, now)

  Exit { meter: Meter.new(:exit(number), schedule, flow_count, now) }
}

pub fn Exit.id(self) -> MeterId {
  claim result == @meter.id

  @meter.id
}

// Takes the customer's packet out of its tunnel, and counts it.
pub fn Exit.deliver(edit self, frame: [u8], now: Moment) -> Delivery fails Refusal {
  spec before = (old @meter).as_of(now)

  // It goes to the counters once, and keeps no record.
  claim Bank.count.calls.size <= 1
  claim never allocates

  claim if fails { identical(self, old self) }
  claim if succeeds { @meter.last_call == now }

  // The customer is counted for exactly the bytes that they're handed, which are one IP packet.
  claim if succeeds { result.packet.size == stated_size(result.packet) }
  claim if succeeds {
    @meter.tally(result.flow, result.period).bytes
      == before.tally(result.flow, result.period).bytes + result.packet.size
  }

  claim if succeeds {
    spec packet = Packet { flow: result.flow, period: result.period, size: result.packet.size }
    @meter.is_after_counting(before, packet)
  }

  // It takes only a tunnel's own mark, so a customer can't forge one and have someone else billed.
  claim if succeeds {
    any added: Size { is_forwarded(frame, added) }
  }

  // Whenever it comes, it's counted under its own flow, without the headers that routers added.
  claim every added: Size {
    if succeeds and is_forwarded(frame, added) {
      result.packet == inner_packet(frame, added)
        and carries(frame[added..], Mark { flow: result.flow, color: color_of(result.period) })
    }
  }

  // A tunnel's packet whose color hasn't drained is refused only if the meter can't count it.
  claim every added: Size, flow: Flow, period: Period {
    if is_forwarded(frame, added)
        and carries(frame[added..], Mark { flow, color: color_of(period) })
        and before.schedule.period_of_arrival(color_of(period), now) == period {
      succeeds == before.accepts(flow, period)
    }
  }

  // Even a late packet isn't put in a period that has drained, or that no clock has reached.
  claim if succeeds {
    @meter.schedule.may_have_begun(result.period, now)
      and not @meter.schedule.has_drained(result.period, now)
  }

  unwrapped = unwrap(frame)
  period = @meter.schedule.period_of_arrival(unwrapped.mark.color, now) else fail :late
  @meter.count(unwrapped.mark.flow, period, unwrapped.packet.size, now)
  Delivery { flow: unwrapped.mark.flow, period, packet: unwrapped.packet }
}

// The same hint as Entry.prefetch. A bad frame is left for `deliver` to refuse.
pub fn Exit.prefetch(self, frame: [u8]) {
  unwrapped = unwrap(frame) catch _ { return }
  @meter.prefetch(unwrapped.mark)
}

// Reads a period that has drained. It can be read again until its color is next used.
pub fn Exit.report(edit self, period: Period, now: Moment) -> Report fails Unreadable {
  spec before = (old @meter).as_of(now)

  claim succeeds == before.can_report(period, now)
  claim if succeeds { result.period == period and before.is_reported_by(result) }

  claim if succeeds {
    @meter.is_after_reading(before, period) and @meter.last_call == now
  }

  claim if fails { identical(self, old self) }

  @meter.report(period, now)
}

// Wipes the counters. Every period that has begun will be reported as reset.
pub fn Exit.reset(edit self, now: Moment) {
  claim @meter.is_after_reset((old @meter).as_of(now), now) and @meter.last_call == now

  @meter.reset(now)
}
