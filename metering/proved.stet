// This file is only here for its proof, which is about an entry and an exit together.

import ./edge { Entry, Exit }
import ./history { Packet }
import ./schedule { both_ends_agree }
import ./tunnel {
  Flow, Mark, Tunnel, are_route_headers, carries, fits_in_tunnel, inner_packet, is_as_admitted,
  is_routed, stated_size,
}

// What a route may do to a frame: rewrite its IPv6 header, add headers after that, and pad the end.
pub type Route { outer: [u8; 40], added: List<u8>, padding: List<u8> }
  claim @outer[0] >> 4 == 6 and are_route_headers(@outer[6], @added)

fn Route.forward(self, frame: [u8]) -> List<u8> {
  proved require is_as_admitted(frame) and @has_room_for(frame[48..])

  claim is_routed(result, @added.size) and inner_packet(result, @added.size) == frame[48..]
  claim every mark: Mark { carries(result[@added.size..], mark) == carries(frame, mark) }

  var routed = @outer[..] + @added + frame[40..] + @padding
  routed.store_be16(4, u16(@added.size + frame.size - 40))
  prove routed[40..40 + @added.size] == @added
  prove routed[48 + @added.size..frame.size + @added.size] == frame[48..]
  prove stated_size(routed) == frame.size + @added.size
  routed
}

// The outer header's length has 16 bits, so a router has to drop a frame that outgrows them.
spec fn Route.has_room_for(self, packet: [u8]) -> Bool {
  not fits_in_tunnel(packet) or @added.size + 8 + stated_size(packet) <= 0xffff
}

// A packet that any entry admitted, and that reaches any exit in time by any route, is delivered.
// Both ends count just its own bytes, under the same flow and period.
pub fn carry(
  edit entry: Entry,
  edit exit: Exit,
  edit frame: [u8],
  flow: Flow,
  tunnel: Tunnel,
  route: Route,
  entered: Moment,
  arrived: Moment,
) {
  spec sent = (old frame).slice(48, (old frame).size) else []
  spec period = (old entry).meter.schedule.period_at(entered)
  spec is_admitted = fits_in_tunnel(sent) and (old entry).meter.accepts(flow, period)
  spec packet = Packet { flow, period, size: stated_size(sent) }

  proved require entry.meter.schedule == exit.meter.schedule
  proved require entry.meter.schedule.is_timely(entered, arrived)
  proved require exit.meter.accepts(flow, period)
  proved require route.has_room_for(sent)

  claim succeeds
  claim entry.meter.tally(flow, period).bytes - (old entry).meter.tally(flow, period).bytes
    == exit.meter.tally(flow, period).bytes - (old exit).meter.tally(flow, period).bytes
  claim if is_admitted {
    entry.meter.history == (old entry).meter.history + [packet]
      and exit.meter.history == (old exit).meter.history + [packet]
  } else {
    identical(entry, old entry) and identical(exit, old exit)
  }

  size = entry.admit(edit frame, flow, tunnel, entered) catch _ { return }
  routed = route.forward(frame[..size])
  proof both_ends_agree(entry.meter.schedule, entered, arrived)
  delivery = exit.deliver(routed, arrived)
  prove delivery.flow == flow and delivery.period == period
}
