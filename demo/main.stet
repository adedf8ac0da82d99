// Six minutes in a small simulated network. A customer sends a packet every 100 ms, and each takes
// two seconds to cross. A link fails, the route moves to another exit, that exit is reset, and then
// a report goes missing.

import addr
import delivered { ClosedPeriod, Entry, Exit, Ledger, Schedule, Tunnel, headroom }

const customer = 7
const flow_count = 16
const packet_size = 1000
const tick = 100ms
const trip_time = 2s

const start = Moment.from_seconds(1_798_761_600)
const link_fails = start + 80s
const route_changes = start + 85s
const exit_resets = start + 200s
const report_is_lost = start + 306s

data Trip { frame: List<u8>, exit: Int, arrives: Moment }

fn main() {
  schedule = Schedule.new(period_length: 60s, max_delay: 5s, max_skew: 1s)
  booted = start - 10s
  var entry = Entry.new(0, schedule, flow_count, booted)
  var exits = List.filled_by(2, number => Exit.new(number, schedule, flow_count, booted))
  var unread = schedule.first_whole_period(booted)
  var ledger = Ledger.new(schedule, [entry.id(), exits[0].id(), exits[1].id()], unread, 30s)
  tunnels = [tunnel_to("2001:db8::a"), tunnel_to("2001:db8::b")]
  var trips = Deque<Trip>()

  for step in 0..370s / tick {
    now = start + tick * step

    // The entry colors a packet, and the network carries it or drops it.
    route = if now < route_changes { 0 } else { 1 }
    var frame = customer_frame()
    frame.truncate(entry.admit(edit frame, customer, tunnels[route], now))
    if not link_fails <= now < route_changes {
      trips.push_back(Trip { frame, exit: route, arrives: now + trip_time })
    }

    while trips.first() is some(trip) and trip.arrives <= now {
      _ = exits[trip.exit].deliver(trip.frame, now)
      _ = trips.pop_front()
    }

    if now == exit_resets { exits[1].reset(now) }

    // Every meter is read as soon as a period has drained.
    if unread <= schedule.last_drained(now) {
      if now != report_is_lost { ledger.submit(entry.report(unread, now), now) }
      for edit exit in exits { ledger.submit(exit.report(unread, now), now) }
      unread += 1
    }

    while ledger.close_next(now) is some(closed) {
      Console.print("{schedule.start_of(closed.period)}  {summary(closed)}")
    }
  }

  Console.print("\n{ledger.end_cycle().statement(customer)}")
}

fn summary(closed: ClosedPeriod) -> Text {
  doubts = closed.doubts_about(customer)
  if not doubts.is_empty() {
    return "unverified: " + doubts.map(doubt => "{doubt}").join(", ")
  }

  usage = closed.flows.get(customer) else return "idle"
  "{usage.entered.bytes} entered = {usage.delivered.bytes} delivered + {usage.lost().bytes} lost"
}

fn tunnel_to(exit: Str) -> Tunnel {
  Tunnel.between(address("2001:db8::1"), address(exit)) else panic("both addresses are IPv6")
}

fn address(text: Str) -> addr.Addr { addr.parse(text) else panic("the address is well formed") }

// A bare IPv4 packet, after room for the tunnel's headers.
fn customer_frame() -> List<u8> {
  var frame = List.filled(headroom + packet_size, u8(0))
  frame[headroom] = 0x45
  frame.store_be16(headroom + 2, packet_size)
  frame
}
