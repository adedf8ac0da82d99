import codec
import ../tests/helpers { address, backbone, detoured, ipv4_packet, ipv6_packet, with_headroom }

fn wrapped(packet: [u8], mark: Mark = Mark { flow: 7, color: 0 }) -> List<u8> {
  var frame = with_headroom(packet)
  backbone().wrap(edit frame, ip_size(packet), mark)
  frame
}

test "the headers are laid out as RFC 8200 and RFC 9343 say" {
  frame = wrapped(ipv4_packet(100), Mark { flow: 0xabcde, color: 1 })
  expect codec.hex(frame[..8]) == "60000000006c3c40"
  expect frame[8..40] == address("2001:db8::1").bytes() + address("2001:db8::2").bytes()
  expect codec.hex(frame[40..48]) == "04001204abcde800"
  expect codec.hex(wrapped(ipv6_packet(100))[40..48]) == "2900120400007000"
}

test "a tunnel's ends are IPv6 addresses" {
  expect Tunnel.between(address("192.0.2.1"), address("2001:db8::2")) is none
  expect Tunnel.between(address("2001:db8::1"), address("192.0.2.2")) is none
}

test "the packet and its mark survive detours and padding" (mark: Mark, hops: u8, extra: u8) {
  packet = each(ipv4_packet(20 + Int(extra)), ipv6_packet(40 + Int(extra)))
  var frame = wrapped(packet, mark)
  for _ in 0..each(0, 1, 2) { frame = detoured(frame, hops / 2) }
  frame.grow_by(each(0, 6), 0)
  expect unwrap(frame) == Unwrapped { mark, packet }
}

test "options that routers add are passed over" {
  var frame = detoured(wrapped(ipv4_packet(20)), 1)
  frame[6] = each(hop_by_hop, destination_options)
  expect unwrap(frame).packet == ipv4_packet(20)
}

test "a header that runs past the frame's stated end is refused, whatever the padding holds" {
  var frame = detoured(wrapped(ipv4_packet(20)), 1)
  frame.store_be16(4, each(0, 8, 24, 31))
  expect unwrap(frame) fails :malformed
}

test "a packet's size leaves out padding, and has to be possible" {
  expect ip_size(ipv4_packet(28) + List.filled(18, u8(0))) == 28
  expect ip_size(ipv4_packet(100)[..99]) fails :malformed
  expect ip_size(ipv6_packet(100)[..99]) fails :malformed
  expect ip_size(ipv4_packet(20)[..each(0, 19)]) fails :malformed
  expect ip_size(ipv4_packet(19) + [0]) fails :malformed
  expect ip_size(List.filled(60, u8(0x55))) fails :malformed
}

test "the largest packet fits, and a larger one is refused" {
  expect unwrap(wrapped(ipv4_packet(65_527))).packet.size == 65_527
  expect ip_size(ipv4_packet(65_528)) fails :too_large

  var jumbogram = ipv6_packet(40) + List.filled(70_000, u8(0))
  jumbogram[6] = 0
  expect ip_size(jumbogram) fails :too_large
}

test "a frame that's cut short anywhere is refused" {
  frame = detoured(wrapped(ipv4_packet(30)), 1)
  for size in 0..frame.size { expect unwrap(frame[..size]) fails :malformed }
}

test "a damaged frame is refused with the reason" {
  (position, byte, refusal) = each(
    (0, 0x45, Refusal.unmarked),
    (6, 17, Refusal.unmarked),
    (6, 44, Refusal.fragmented),
    (41, 1, Refusal.unmarked),
    (42, 1, Refusal.unmarked),
    (51, 29, Refusal.malformed),
  )

  var frame = wrapped(ipv4_packet(30))
  frame[position] = u8(byte)
  _ = unwrap(frame) catch e {
    expect e == refusal
    return
  }

  expect false
}

test "a mark that a customer forged is never read" {
  forged = wrapped(ipv4_packet(20), Mark { flow: 666, color: 1 })
  frame = wrapped(forged)
  expect unwrap(frame) == Unwrapped { mark: Mark { flow: 7, color: 0 }, packet: forged }

  var unmetered = frame[..40] + forged
  unmetered.store_be16(4, u16(forged.size))
  unmetered[6] = 41
  expect unwrap(unmetered) fails :unmarked
  expect unwrap(detoured(unmetered, 1)) fails :unmarked
}
