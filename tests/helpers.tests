// Clocks, packets and reports for the other tests.

import addr
import ../billing/closed_period { ClosedPeriod }
import ../billing/doubt { Doubt }
import ../billing/invoices/invoice { InvalidInvoice, Invoice }
import ../billing/ledger { Ledger }
import ../billing/statement { Statement }
import ../billing/usage { Total, Usage }
import ../metering/edge { Entry }
import ../metering/report { MeterId, Reading, Report, Tally }
import ../metering/schedule { Period, Schedule }
import ../metering/tunnel { Flow, Tunnel }

pub fn minutes() -> Schedule { Schedule.new(60s, max_delay: 5s, max_skew: 1s) }

pub fn at(seconds: Int) -> Moment { Moment.from_seconds(seconds) }

pub fn address(text: Str) -> addr.Addr { addr.parse(text) else panic("not an address") }

pub fn backbone() -> Tunnel {
  Tunnel.between(address("2001:db8::1"), address("2001:db8::2")) else panic("both are IPv6")
}

pub fn ipv4_packet(size: Size) -> List<u8> {
  var packet = List.filled_by(size, i => u8.wrap(i))
  packet[0] = 0x45
  packet.store_be16(2, u16(size))
  packet
}

pub fn ipv6_packet(size: Size) -> List<u8> {
  var packet = List.filled_by(size, i => u8.wrap(i))
  packet[0] = 0x60
  packet.store_be16(4, u16(size - 40))
  packet
}

pub fn with_headroom(packet: [u8]) -> List<u8> { List.filled(48, u8(0xee)) + packet }

// Has an entry admit an IPv4 packet, and returns the frame that it sends on.
pub fn send(edit entry: Entry, now: Moment, size: Size = 100, flow: Flow = 7) -> List<u8> {
  var frame = with_headroom(ipv4_packet(size))
  frame.truncate(entry.admit(edit frame, flow, backbone(), now))
  frame
}

// Inserts a routing header, as a router does to steer a packet around a failed link.
pub fn detoured(frame: [u8], hops: Size) -> List<u8> {
  var header = List.filled(8 + 16 * hops, u8(0))
  header[0] = frame[6]
  header[1] = u8(2 * hops)

  var longer = concat([frame[..40], header, frame[40..]])
  longer[6] = 43
  longer[7] -= 1  // The hop limit.
  longer.store_be16(4, u16(longer.size - 40))
  longer
}

// A reading in which only one flow has traffic.
pub fn counted(packets: u64, bytes: u64, flow: Flow = 7) -> Reading {
  :counted(Map<Flow, Tally>.of_pairs([(flow, Tally { packets, bytes })]))
}

pub fn report_of(meter: MeterId, period: Period, reading: Reading = counted(1, 100)) -> Report {
  Report { meter, schedule: minutes(), period, reading }
}

// Hands a report in just as its period drains.
pub fn submit_on_time(
  edit ledger: Ledger,
  meter: MeterId,
  period: Period,
  reading: Reading = counted(1, 100),
) {
  ledger.submit(report_of(meter, period, reading), minutes().drained_at(period))
}

pub fn unverified_periods(statement: Statement) -> List<Int> {
  statement.unverified.flat_map(run => {
    List.filled_by(run.end_period - run.first_period, i => run.first_period + i)
  })
}

pub fn words(doubts: [Doubt]) -> Text { doubts.map(doubt => "{doubt}").join("; ") }

// Each unverified run's first period, its last, and its reasons.
pub fn runs_of(statement: Statement) -> List<(Int, Int, Text)> {
  statement.unverified.map(run => (Int(run.first_period), run.end_period - 1, words(run.doubts)))
}

// The usage of so many packets of 100 bytes.
pub fn usage_of_packets(entered: Int, delivered: Int) -> Usage {
  Usage {
    entered: Total { packets: entered, bytes: 100 * entered },
    delivered: Total { packets: delivered, bytes: 100 * delivered },
  }
}

// Whether it closed with just these reasons, and billed nobody.
pub fn is_void(closed: ClosedPeriod?, doubts: [Doubt]) -> Bool {
  closed is some(period)
    and not period.is_settled()
    and period.doubts() == doubts
    and period.flows.is_empty()
}

// Why these statements make no invoice, or none if they do make one.
pub fn refusal(statements: [Statement]) -> InvalidInvoice? {
  _ = Invoice.new(statements) catch reason { return reason }
  none
}
