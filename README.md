# delivered

A Stet package that lets a carrier bill only for the bytes that its network delivered.

Each entry wraps a customer's packets in a tunnel, with a color bit that flips every period. Entries
and exits count each color separately, and a color is read once its stragglers have drained. A
ledger adds up all the meters' reports, so routes can change at any time, and turns them into
statements of usage and loss. A period with a missing or reset counter is marked unverified, and is
neither estimated nor billed.

The package does no I/O. You pass in the packets and the time, carry the reports, and store the
results.

## Use it

Add it with `stet add PATH carrier/delivered`, where PATH is this folder.

```stet
import addr
import carrier/delivered { Entry, Exit, Ledger, Schedule, Tunnel, headroom }

fn main() {
  schedule = Schedule.new(period_length: 60s, max_delay: 5s, max_skew: 1s)
  booted = Moment.epoch()
  var entry = Entry.new(1, schedule, flow_count: 100, now: booted)
  var exit = Exit.new(1, schedule, flow_count: 100, now: booted)
  period = schedule.first_whole_period(booted)
  var ledger = Ledger.new(schedule, [entry.id(), exit.id()], period, max_wait: 30s)

  source = addr.parse("2001:db8::1") else panic("bad address")
  destination = addr.parse("2001:db8::2") else panic("bad address")
  tunnel = Tunnel.between(source, destination) else panic("not IPv6")

  // Flow 7 sends three IPv4 packets of 1,000 bytes, and the network drops the second.
  now = schedule.start_of(period)
  for is_dropped in [false, true, false] {
    var frame = List.filled(headroom + 1000, u8(0))
    frame[headroom] = 0x45
    frame.store_be16(headroom + 2, 1000)
    size = entry.admit(edit frame, 7, tunnel, now)
    if not is_dropped { _ = exit.deliver(frame[..size], now + 2s) }
  }

  drained = schedule.drained_at(period)
  ledger.submit(entry.report(period, drained))
  ledger.submit(exit.report(period, drained))
  while ledger.close_next(drained) is not none {}
  Console.print("{ledger.end_cycle().statement(7)}")
}
```

```text
Flow 7, 1970-01-01T00:01:00.000Z to 1970-01-01T00:02:00.000Z
  entered    3000 bytes, 3 packets
  lost       1000 bytes, 1 packet
  delivered  2000 bytes, 2 packets
  unverified 0 periods, not included
```

demo/main.stet goes on to a failed link, a route change, a reset and a lost report. Build it with
`stet build demo/main.stet -o tmp/demo`.

| Call | What it does |
|-|-|
| `Schedule.new` | Sets the period, the longest delay, and the most that two clocks differ. The period must be longer than the delay plus twice the skew. |
| `entry.admit` | Counts the IPv4 or IPv6 packet at `frame[headroom..]`, and writes 48 bytes of headers before it: IPv6, with an AltMark option (RFC 9343). |
| `exit.deliver` | Counts the customer's packet, and returns it without a copy. If this or `admit` fails with a `Refusal`, nothing was counted, so drop the packet and go on. |
| `report`, `reset`, `prefetch` | Read a drained period, wipe the counters, or warm the cache for a batch, on either kind of meter. |
| `ledger.submit` | Takes reports in any order, and any number of times. To send one between machines, use `bytes.encode` and `bytes.try_decode`. |
| `ledger.close_next` | Closes the oldest period, as settled with each flow's usage, or as unverified with the reasons. |
| `ledger.enroll`, `retire` | Add or remove a meter from some period on. |
| `ledger.cycle`, `end_cycle` | Give the totals so far, from which `statement(flow)` is made. `end_cycle` also starts new ones. |

Your side of the bargain:
- Read each meter once a period has drained, and before its color is used again. Above, that's from
  6 to 59 seconds after the period ends.
- Enroll every meter that carries traffic. Bytes that leave by any other exit look lost.
- Let only your own tunnels' frames reach an exit, and don't duplicate them. With no per-packet
  records, a duplicate can hide a loss.

## Speed

A packet costs one array lookup, and a meter takes 48 bytes for each flow. bench/main.stet sends 25
million packets to random flows. On one core of a shared x86-64 machine, it gave roughly:

| Flows | `admit` | `deliver` | The two with `prefetch` | Reporting and settling a period |
|-|-|-|-|-|
| 1,024 | 7 ns | 10 ns | no gain | 0.2 ms |
| 65,536 | 10 ns | 14 ns | 7 and 13 ns | 20 ms |
| 1,048,576 | 95 ns | 120 ns | 25 and 35 ns | 0.5 s |

## What's proved

- Both ends count the size that the customer's own IP header gives, and so no tunnel overhead. A
  refused packet changes no counter, and counting never allocates.
- An entry admits every well-formed packet that fits, if it has a counter for the flow and hasn't
  read or moved past the period. If that packet reaches such an exit unchanged, and within the
  stated delay and skew, it's delivered, and both ends count the same bytes in the same period.
- An exit doesn't report a period while such a packet could still arrive. A report's figures are
  exactly its counters, and a period that lost a count to `reset` is never reported with figures.
- In a settled period, a flow's bytes entered and delivered are the sums of the entries' and the
  exits' readings. Bytes lost are the difference, and are never negative.
- If an enrolled meter's reading is missing or says that it was reset, the period closes as
  unverified, and no flow's total changes.
- Periods close once each, in order, and a report for a closed one is rejected.

## What's only tested

- That these add up: over many meters and periods, a statement's figures are what the network really
  delivered and dropped. tests/network.tests compares them with a record of every packet, under
  reordering, route changes, skewed clocks, resets, restarts, and lost or repeated reports.
- That if delays break the bound, a flow is still never billed more, in all, than it received.
- That headers added along a route are skipped, and that a mark inside a customer's packet is ignored.
- That the ledger files each report under its meter and period, when it stops waiting, and that
  reports which differ make a period unverified.

Overflow of a counter (64 bits) or a total (128 bits) is checked at run time, and panics, as does a
negative `max_wait`, or a `flow` argument that doesn't fit in 20 bits.
