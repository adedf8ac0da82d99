// The wire format. A customer's IPv4 or IPv6 packet crosses the network inside an IPv6 packet,
// whose last extension header holds the flow and the color as an AltMark option (RFC 9343):
//
//     IPv6 header | any headers that routers add | mark | customer's packet

must not panic

import addr { Addr }
import ./schedule { Color }

const ipv4_header_size = 20
const ipv6_header_size = 40
const mark_size = 8

// The bytes that an entry puts in front of a customer's packet.
pub const headroom = ipv6_header_size + mark_size

pub const min_packet_size = ipv4_header_size

// The outer header's 16-bit length also has to cover the mark.
pub const max_packet_size = 0xffff - mark_size

// AltMark has 20 bits for a flow.
pub const max_flows = 1 << 20

// Values of IPv6's Next Header field.
const hop_by_hop: u8 = 0
const ipv4: u8 = 4
const ipv6: u8 = 41
const routing: u8 = 43
const fragment: u8 = 44
const destination_options: u8 = 60

// The option's type and length.
const alt_mark: u16 = 0x1204
const hop_limit: u8 = 64

// What a statement is for, such as a customer or one of their circuits.
pub type Flow = Int where 0 <= it < max_flows

internal type PacketSize = Int where min_packet_size <= it <= max_packet_size
internal data Mark { flow: Flow, color: Color }

// Why a meter didn't count a packet. The caller should drop it.
pub table Refusal | reason: Str {
  malformed       | "the packet is cut short, or isn't IPv4 or IPv6"
  too_large       | "the packet doesn't fit in a tunnel"
  unmarked        | "the packet has no color"
  fragmented      | "the tunnel's packet has to be reassembled first"
  unknown_flow    | "the meter has no counter for that flow"
  late            | "the packet's period has already drained"
}

Refusal is Shown {
  fn text(self) -> Text { @reason }
}

// A path from an entry to an exit. To move a flow to another, send it through another Tunnel.
pub type Tunnel { addresses: [u64; 4] }

// Returns none unless both addresses are IPv6.
pub fn Tunnel.between(entry: Addr, exit: Addr) -> Tunnel? {
  :v6(source_high, source_low) = entry else return none
  :v6(destination_high, destination_low) = exit else return none
  Tunnel { addresses: [source_high, source_low, destination_high, destination_low] }
}

// The size that an IP packet gives for itself, which leaves out any padding after it.
internal fn ip_size(packet: [u8]) -> PacketSize fails Refusal {
  claim succeeds == fits_in_tunnel(packet)
  claim if succeeds { result <= packet.size and result == stated_size(packet) }

  if packet.size < ipv4_header_size { fail :malformed }
  size = match packet[0] >> 4 {
    4 => Int(packet.load_be16(2))
    // A jumbogram's length is 0, and believing that would cut off its payload.
    6 if packet.load_be16(4) == 0 and packet[6] == hop_by_hop => fail :too_large
    6 => ipv6_header_size + Int(packet.load_be16(4))
    else => fail :malformed
  }

  if not ipv4_header_size <= size <= packet.size { fail :malformed }
  PacketSize.of(size) else fail :too_large
}

// Fills in a frame's headroom, for the packet of this size that follows it.
internal fn Tunnel.wrap(self, edit frame: [u8], size: PacketSize, mark: Mark) {
  require frame.size >= headroom + size

  claim frame[headroom..] == (old frame)[headroom..]
  claim has_plain_headers(frame[..headroom + size]) and carries(frame, mark)

  frame.store_be32(0, 6 << 28)
  frame.store_be16(4, u16(mark_size + size))
  frame[6] = destination_options
  frame[7] = hop_limit
  for i in 0..4 { frame.store_be64(8 + 8 * i, @addresses[i]) }

  frame[40] = if frame[headroom] >> 4 == 4 { ipv4 } else { ipv6 }
  frame[41] = 0
  frame.store_be16(42, alt_mark)
  frame.store_be32(44, u32((mark.flow << 12) + (mark.color << 11)))
}

internal data Unwrapped { mark: Mark, packet: [u8] }

// Finds the mark and the customer's packet. It never looks inside an inner packet for the mark,
// since a customer could forge one there and have someone else billed.
internal fn unwrap(frame: [u8]) -> Unwrapped fails Refusal {
  claim terminates
  claim if succeeds { ipv4_header_size <= result.packet.size <= max_packet_size }
  claim if succeeds { result.packet.size == stated_size(result.packet) }
  claim if succeeds {
    any added: Size { is_forwarded(frame, added) }
  }

  claim every added: Size {
    if is_forwarded(frame, added) {
      succeeds
        and carries(frame[added..], result.mark)
        and result.packet == inner_packet(frame, added)
    }
  }

  if frame.size < ipv6_header_size { fail :malformed }
  if frame[0] >> 4 != 6 { fail :unmarked }
  end = ipv6_header_size + Int(frame.load_be16(4))
  if end > frame.size { fail :malformed }

  at = find_mark(frame[..end])
  packet = frame[at + mark_size..end]

  // The entry wrote two lengths that agree. If they no longer do, there's no telling what it
  // counted.
  if ip_size(packet) != packet.size { fail :malformed }

  prove is_forwarded(frame, at - ipv6_header_size)
  bits = Int(frame.load_be32(at + 4))
  Unwrapped { mark: Mark { flow: bits >> 12, color: (bits >> 11) & 1 }, packet }
}

// Returns where the mark starts, past the extension headers that were added in transit.
fn find_mark(frame: [u8]) -> Size fails Refusal {
  require frame.size >= ipv6_header_size
  claim if succeeds { ipv6_header_size <= result <= frame.size - mark_size }
  claim if succeeds { has_mark_after(frame, result - ipv6_header_size) }
  claim every added: Size {
    if has_mark_after(frame, added) { succeeds and result == ipv6_header_size + added }
  }

  var kind = frame[6], at = ipv6_header_size
  loop {
    decreases frame.size - at
    invariant every added: Size {
      if has_mark_after(frame, added) {
        at <= 40 + added and are_transit_headers(kind, frame[at..40 + added])
      }
    }

    invariant every added: Size {
      if at <= 40 + added <= frame.size and are_transit_headers(kind, frame[at..40 + added]) {
        are_transit_headers(frame[6], frame[40..40 + added])
      }
    }

    if kind == fragment { fail :fragmented }
    if kind != destination_options and kind != routing and kind != hop_by_hop { fail :unmarked }
    if at > frame.size - mark_size { fail :malformed }

    next = frame[at]
    size = 8 + 8 * Int(frame[at + 1])
    if kind == destination_options and (next == ipv4 or next == ipv6) {
      if size != mark_size or frame.load_be16(at + 2) != alt_mark { fail :unmarked }
      return at
    }

    kind = next
    at += size
  }
}

// The claims above are written in terms of these definitions, which are never compiled.

internal spec fn stated_size(packet: [u8]) -> Int {
  if packet.size < 20 { return 0 }
  if packet[0] >> 4 == 4 { Int(packet.load_be16(2)) } else { 40 + Int(packet.load_be16(4)) }
}

internal spec fn fits_in_tunnel(packet: [u8]) -> Bool {
  20 <= stated_size(packet) <= min(packet.size, 65_527)
    and (packet[0] >> 4 == 4
      or (packet[0] >> 4 == 6 and (stated_size(packet) > 40 or packet[6] != 0)))
}

// An IPv6 header, and then at once the mark.
spec fn has_plain_headers(frame: [u8]) -> Bool {
  frame.size >= 48
    and frame[0] >> 4 == 6
    and frame.load_be16(4) == frame.size - 40
    and frame[6] == 60
    and (frame[40] == 4 or frame[40] == 41)
    and frame[41] == 0
    and frame.load_be16(42) == 0x1204
}

internal spec fn carries(frame: [u8], mark: Mark) -> Bool {
  frame.size >= 48 and Int(frame.load_be32(44)) / 2048 == 2 * mark.flow + mark.color
}

internal spec fn is_as_admitted(frame: [u8]) -> Bool {
  has_plain_headers(frame)
    and fits_in_tunnel(frame[48..])
    and stated_size(frame[48..]) == frame.size - 48
}

// Any number of whole hop-by-hop, routing or destination headers. Each names the kind of the next,
// and the last names the mark's.
pub spec fn are_transit_headers(first_kind: u8, headers: [u8]) -> Bool {
  if headers.size < 8 { return headers.size == 0 and first_kind == 60 }
  size = 8 + 8 * Int(headers[1])
  first_kind is 0 | 43 | 60
    and size <= headers.size
    and are_transit_headers(headers[0], headers[size..])
}

// An IPv6 header, then `added` bytes of the routers' headers, and then the mark.
spec fn has_mark_after(frame: [u8], added: Size) -> Bool {
  frame.size >= 48 + added
    and are_transit_headers(frame[6], frame[40..40 + added])
    and frame[40 + added] is 4 | 41
    and frame[41 + added] == 0
    and frame.load_be16(42 + added) == 0x1204
}

// What lies between the mark and the end that the outer header gives.
internal spec fn inner_packet(frame: [u8], added: Size) -> [u8] {
  frame.slice(48 + added, stated_size(frame)) else []
}

// An admitted frame, once routers have added that many bytes of headers, and maybe padding.
internal spec fn is_forwarded(frame: [u8], added: Size) -> Bool {
  packet = inner_packet(frame, added)
  has_mark_after(frame, added)
    and frame[0] >> 4 == 6
    and fits_in_tunnel(packet)
    and stated_size(packet) == packet.size
}
