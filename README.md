# delivered

This Stet package lets a carrier bill its customers only for the bytes that its network delivered.
It counts packets where they come into the network and where they leave, and turns those counts into
statements and invoices that show what was delivered and what was lost. If a count is missing or was
wiped, the traffic that it may have covered is left off the bill, and is never estimated.

The package does no I/O and reads no clock. You pass in the packets and the time, carry the counts
from the routers to the billing system, and store the results. A bill is only right if you follow
[Advice and limits](#advice-and-limits), so read that before you rely on one.

- [How it works](#how-it-works)
- [Use it](#use-it)
- [The rules in detail](#the-rules-in-detail)
- [Advice and limits](#advice-and-limits)
- [Speed](#speed)
- [What's proved](#whats-proved), and [what's only tested](#whats-only-tested)
- [Working on the package](#working-on-the-package)

## How it works

A *flow* is traffic that's billed together, such as one customer's, and you give each flow a number.
An *entry* counts a flow's packets as they come into the network, and an *exit* counts them as they
leave. Entries and exits are both called *meters*. They count the bytes of the customer's IP packet,
including its own header, and nothing that the network adds.

Time is divided into *periods* of one length, which are numbered from the start of 1970. An entry
wraps each packet in a *tunnel*, which is an outer IPv6 packet that goes to an exit. The wrapped
packet is called a *frame*. Its *mark* is a header that holds the flow's number and a *color*, which
is one bit that flips every period. The color lets an exit count a packet in the period that it
entered in, even if it arrives in the next.

A *schedule* gives the length of a period and two bounds. `max_delay` is the longest that a packet
takes to cross the network, and `max_skew` is the most that two clocks differ. A packet that keeps
to those bounds is *timely*. A period has *drained* once it has been over for `max_delay` plus
`max_skew`, since none of its timely packets can still be on the way.

You then read each meter, which gives a *report* of its counts for that period. A meter that may
have missed part of the period gives no counts, and reports the period as *reset*. That happens
after you wipe its counters, after a *restart*, in which you make the meter anew, and after a
*leap*, in which its clock seems to jump by more than three periods.

A *ledger* collects the reports of the meters that you have *enrolled* in it. It *closes* each
period in turn, when the reports are all in or it has waited `max_wait` for them. A meter is *bad*
in a period if its report is missing, says that it was reset, or differs from another that it sent.

Each flow is then judged on its own. If it may use a bad meter, it's *unverified* in that period,
even if it looks idle, and isn't billed. So is a flow whose counts loss can't explain, as when more
left than entered. Any other flow *settles* with the sums of the reports, and what entered but
didn't leave is lost. A flow may use every meter unless you give it a *route*, which is the set of
entries and exits that it may use.

A *cycle* is a run of closed periods, such as a month's. A *statement* gives one flow's totals for a
cycle, and lists its unverified periods with their reasons. An *invoice* adds statements up.

## Use it

Make a project with `stet new billing tool empty`. In its folder, add this package with
`stet add PATH carrier/delivered`, where PATH is the folder that holds this file. Save the program
below as src/main.stet, and run it with `stet run src/main.stet`. It bills two flows for one period.

```stet
import addr
import carrier/delivered { Entry, Exit, Invoice, Ledger, Schedule, Tunnel, headroom }

fn main() {
  schedule = Schedule.new(period_length: 60s, max_delay: 5s, max_skew: 1s)
  booted = Moment.epoch()
  var entry = Entry.new(1, schedule, flow_count: 100, now: booted)
  var exit = Exit.new(1, schedule, flow_count: 100, now: booted)
  period = schedule.first_whole_period(booted)
  var ledger = Ledger.new(schedule, [entry.id(), exit.id(), :exit(2)], period, max_wait: 30s)

  // Exit 2 will never report. Flow 7's route avoids it, but flow 8 has no route.
  ledger.set_route(7, [entry.id(), exit.id()], from: period - 1)

  source = addr.parse("2001:db8::1") else panic("bad address")
  destination = addr.parse("2001:db8::2") else panic("bad address")
  tunnel = Tunnel.between(source, destination) else panic("not IPv6")

  // Flow 7 sends three IPv4 packets of 1,000 bytes, and the network drops the second.
  now = schedule.start_of(period)
  for is_dropped in [false, true, false] {
    var frame = List.filled(headroom + 1000, u8(0))
    frame[headroom] = 0x45
    frame.store_be16(headroom + 2, 1000)
    size = entry.admit(edit frame, 7, tunnel, now)
    if not is_dropped { _ = exit.deliver(frame[..size], now + 2s) }
  }

  later = schedule.drained_at(period) + schedule.max_skew
  ledger.submit(entry.report(period, later), later)
  ledger.submit(exit.report(period, later), later)
  while ledger.close_next(later + 30s) is not none {}
  cycle = ledger.end_cycle()
  statements = [cycle.statement(7), cycle.statement(8)]
  for statement in statements { Console.print("{statement}") }
  Console.print("{Invoice.new(statements)}")
}
```

It prints two statements and an invoice:

```text
Flow 7, 1970-01-01T00:01:00.000Z to 1970-01-01T00:02:00.000Z
  entered    3000 bytes, 3 packets
  lost       1000 bytes, 1 packet
  delivered  2000 bytes, 2 packets
  unverified 0 periods, not included
Flow 8, 1970-01-01T00:01:00.000Z to 1970-01-01T00:02:00.000Z
  entered    0 bytes, 0 packets
  lost       0 bytes, 0 packets
  delivered  0 bytes, 0 packets
  unverified 1 period, not included
    1970-01-01T00:01:00.000Z to 1970-01-01T00:02:00.000Z: exit 2 didn't report
Invoice, 1970-01-01T00:01:00.000Z to 1970-01-01T00:02:00.000Z
  flow 7: 2000 bytes delivered, 1000 lost, 0 periods unverified
  flow 8: 0 bytes delivered, 0 lost, 1 period unverified
  entered    3000 bytes, 3 packets
  lost       1000 bytes, 1 packet
  delivered  2000 bytes, 2 packets
```

A longer example, demo/main.stet, goes on to a failed link, a route change, a reset and a lost
report. You can run it from this folder with `stet run demo/main.stet`.

| Call | What it does |
|-|-|
| `Schedule.new` | It sets the period and the two bounds. The period must be longer than the delay plus twice the skew. |
| `schedule.first_whole_period` | It gives the first period that a meter made at some time reports with figures. |
| `Entry.new`, `Exit.new` | They make a meter that counts the flows from 0 up to, but not including, `flow_count`. |
| `entry.admit` | It counts the IPv4 or IPv6 packet at `frame[headroom..]`, and writes 48 bytes of headers before it. Those are IPv6, with an AltMark option (RFC 9343) as the mark. |
| `exit.deliver` | It counts the customer's packet, and returns it without a copy. If this or `admit` fails with a `Refusal`, nothing was counted, so drop the packet and go on. |
| `report`, `reset`, `prefetch` | On either kind of meter, they read a drained period, wipe the counters, or warm the cache for a batch of packets. |
| `Ledger.new` | It makes a ledger that starts at some period, with these meters enrolled. |
| `ledger.enroll`, `retire` | They add or remove a meter from some period on. |
| `ledger.set_route`, `remove_route` | They give a flow a route, or take it away, from some period on. |
| `ledger.submit` | It takes a report and the time of its arrival, or fails with a `Rejection`. Reports may come in any order, and any number of times. To send one between machines, use `bytes.encode` and `bytes.try_decode`. |
| `ledger.close_next` | It closes the oldest open period if that's due, and returns it as a `ClosedPeriod`. |
| `closed.flows`, `doubts_about` | They give the figures of each settled flow that had traffic, and the reasons why any flow is unverified. |
| `closed.doubts`, `is_settled`, `strayed` | They give all of the period's reasons, whether it has none, and the flows that were seen off their routes, in rising order. |
| `ledger.cycle`, `end_cycle` | They give the cycle so far, from which `statement(flow)` is made. `end_cycle` also starts a new one. |
| `statement.unverified`, `unverified_count` | They give the flow's unverified periods, as runs that have the same reasons, and count them. |
| `Invoice.new` | It adds a list of statements up into one invoice, or fails with an `InvalidInvoice`. |

## The rules in detail

### Routes

A route needs at least one entry and one exit, and doesn't enroll them. A flow with no route may use
every meter, so any bad one leaves it unverified. Either way, a ledger adds up all the meters'
reports, so traffic can move between them at any time.

Routes change in mid-period, so in the period that `set_route` names, the flow may also use every
meter that it could before the call. That's why the example names the period before the ledger's
first. In later periods, the call overrides earlier ones. Closed periods never change.

A flow *strays* if any report that the ledger took shows its traffic at a meter off its route. For
that period alone, it's treated as having no route.

### Leaps

A meter can't know which of two times is right, so entries and exits follow one rule. A call is a
leap if its time is more than three period lengths before or after that of the meter's last
successful call. The calls that count are its making, `admit`, `deliver`, `report` and `reset`. A
call that fails changes nothing, and nor does `prefetch`.

A meter answers a leap, and later calls, as a new meter made at that time would, with the same id
and flows. Its earlier counts, readings and resets no longer matter. A meter that's neither used nor
read for more than three periods leaps too, even if it's new.

A leap or a restart may have put a clock right while packets that it colored wrongly are still on
their way. So a meter *spoils* every period that starts no later than `max_delay` plus twice
`max_skew` after it leaps or is made, which means that it reports them as reset. A `reset` that
isn't a leap doesn't wait for those packets.

### Taking reports and closing periods

A ledger rejects a report for the first of these reasons that applies: it's on another schedule, its
period is closed, its meter isn't enrolled for that period, or it's early. A report is *early* if
its period hasn't drained by the time of its arrival plus `max_skew`. A rejected report changes
nothing.

A period closes when it has drained, and either its reports are all in or `max_wait` is over. But it
only closes once the ledger has taken a report for it or for a later period, even if no meter is
enrolled. So a wrong time can cut short the wait for periods that have happened, but it closes no
others.

### Invoices

`Invoice.new` takes statements in any order, for any flows and from any of a ledger's cycles,
including the running one. It changes nothing, so you can make an invoice again.

An invoice runs from the earliest `start` of any statement to the latest `end`. Its `lines` are in
rising order of `flow`, and each has the sum of that flow's `usage` and `unverified_count`. Its
`total` is the sum of their usage. Time that a flow's statements don't cover is neither billed nor
unverified.

A list is refused for the first of these reasons that applies:

| Reason | When |
|-|-|
| `no_statements` | The list is empty. |
| `schedules_differ` | Two statements' schedules differ in period, delay or skew. |
| `overlap` | Two of one flow's statements share a period, even an idle one, which would be counted twice. It names the lowest such flow, and when its first such period starts. |

## Advice and limits

The package relies on you to follow this advice. Where a limit has a way around it, that's given
too. The times in the examples are seconds since 1970, with the schedule from "Use it".

### Reading meters

- **Read each meter once a period has drained, and before its color is used again.** In the example,
  that's from 6 to 59 seconds after the period ends.
- **Read even an idle meter every period, or it will leap.** Start when it's made, and don't wait
  for its first whole period.
- **Read entries `max_skew` after a period drains,** for the reason under "Clocks". There's only
  time for that if the period is longer than the delay plus three times the skew.
- **If a report may not have arrived, resend the one that you have,** and don't read the meter
  again. After a reset the second report would differ, which makes the meter bad in an open period.
- **Never resend a report that was rejected as early.** It would be taken once its period had
  drained.
- **Give `submit` the time at which each report arrived,** by the ledger's clock, even when you
  replay reports.
- **Periods stay open while every meter is silent,** so no statement covers them yet.

### Enrolling meters and giving routes

- **Give each entry, and each exit, a number of its own,** even if they share a router. The ledger
  takes two with one number for one meter, and can settle with only one's counts.
- **Have a meter enrolled in every period in which it carries any traffic,** even the ones in which
  it starts or dies. Otherwise the period can settle without it, and bytes that left by such an exit
  look lost.
- **To plan an outage, call `retire` first, and then `enroll`.** A later call to either overrides
  earlier ones from its period on. So retiring a meter from 11 and then enrolling it from 13 leaves
  out just 11 and 12, but the other order leaves it out from 11 on.
- **An exit that takes over just after a period starts may carry the period before,** whose packets
  are still arriving. Enroll it, and route to it, from that earlier period, or those packets look
  lost.
- **Traffic that strays only to a missing or reset meter goes unseen,** so its flow can settle with
  wrong figures. Bytes that left by such an exit look lost, and bytes that came in by such an entry
  can hide a loss. So put a flow's backup entries and exits on its route too.
- **A wrongly colored packet can hide a loss if its entry is off the flow's route, or isn't
  enrolled.** It may be counted in the period before or after its own, and only its entry's report
  would leave that period unverified. An entry stays on a route no longer than you say, even if it
  reports a reset. So put an entry on a route a period early, take it off a period late, and have it
  enrolled for those periods too.

### Clocks

- **Keep the clocks within `max_skew`,** including the ledger's, and set a router's before you make
  its meter if you can. A meter notices a wrong clock only when it leaps.
- **A restart with the clock up to three periods behind can go unnoticed,** since a meter takes such
  small steps on trust. Its period can then settle without the counts that were wiped.
- **So can a clock that's far behind, and is put right in steps of up to three periods.** An entry
  that admits packets at 610, 400, 500 and 612 leaps only at 400, and reports period 10 without its
  first packet.
- **An entry's clock may go wrong within `max_skew` after a period drains.** If the entry has
  already reported that period, an exit with a slower clock can still count a wrongly colored packet
  in it. The packet was delivered, but it can hide a real loss, or leave its flow unverified. To
  avoid that, read entries `max_skew` after the period drains.
- **A fast clock's report that's held back until its period has drained is still taken,** and the
  period can settle with its figures. So is a slow clock's, if the period that it names is open.
- **A wrong time that a meter and the ledger share is still believed.** The ledger takes that
  meter's report, and closes the periods before it as unverified, for good.

### The network

- **Keep delays within `max_delay`.** A packet that comes after its period has drained counts as
  lost in that period. The exit refuses it, unless its color is in use again. Then it's counted in
  that later period, where it can hide a loss or leave its flow unverified.
- **Let only your own tunnels' frames reach an exit, and don't duplicate them.** A meter keeps no
  record of each packet, so a duplicate can hide a loss. One forged frame can leave any flow
  unverified for a period.
- **Carry frames and reports over links that detect damage.** Neither a mark nor a report has a
  checksum, so a flipped bit can change a figure, or move a packet to another flow's bill.
- **A network has at most 1,048,576 flows,** since the mark has 20 bits for a flow's number.
- **The mark's layout hasn't been checked** against the text of RFC 9343, or against another
  implementation.

### Making invoices

- **Give each statement once, and replace a bill so far with that cycle's later statement.**
- **It's up to you not to charge for one period on two invoices,** since an invoice only sees its
  own list.
- **An invoice takes each statement's figures on trust,** even if it covers no period. It can't tell
  apart two ledgers with one schedule.

### When your billing program starts again

**A ledger, a cycle and a statement can't be saved as bytes,** though a report and a schedule can.
So keep a log on durable storage, and make the ledger again from that:

1. Log the arguments of `Ledger.new`. Then log each call that changes the ledger, in order, with its
   arguments and times. Those are `enroll`, `retire`, `set_route`, `remove_route`, `end_cycle`, each
   `submit` that succeeds and each `close_next` that closes a period.
2. When your program starts again, make the same calls in the same order, with the logged times.
   You get the same cycles and statements, so also record which ones you've already invoiced.
3. Once you're done with a cycle that has ended, you can shorten the log. Start the ledger at that
   cycle's `end_period`, and leave out the reports for earlier periods, and the calls to
   `close_next` and `end_cycle` up to that cycle's end. Keep all the other calls.

To keep a statement for longer, write its fields in a format of your own. They're all public, so you
can build it again. A meter needs no saving, as a new one reports what it missed as reset.

### Memory

- **Closed periods that you keep take memory if routes change.** A day's took 2.9 GB, with 200,000
  routes and 10 changes a period. Statements don't need them, so drop each when you've read it.
- **Each call to `enroll` takes a little memory for good.** A meter stays enrolled until you retire
  it, so one call is enough.
- **A flow that strays on and off takes memory** in its cycle each time that changes its reasons, as
  it can while a meter off its route is silent.

## Speed

A packet costs one array lookup, even at a leap, and a meter takes 48 bytes for each flow.
bench/main.stet sends 25 million packets to random flows. On one core of a shared x86-64 machine, it
gave roughly:

| Flows | `admit` | `deliver` | The two with `prefetch` | Reporting and settling a period |
|-|-|-|-|-|
| 1,024 | 9 ns | 12 ns | no gain | 0.2 ms |
| 65,536 | 20 ns | 25 ns | 12 and 21 ns | 13 ms |
| 1,048,576 | 55 ns | 75 ns | 23 and 29 ns | 0.3 s |

Those flows have no routes. With 1,000 meters and a route of two for each of 1,048,576 flows, the
routes took about 250 bytes a flow, and a busy period took 1.5 s to settle. A bad meter is recorded
once for all flows, and a statement looks up those on its flow's route. After 30 days of those
meters losing one report in 1,000, the statements of 200,000 such flows took about 1 s in all. A
flow with no route lists every bad meter, and its statement took 2 ms.

A call to `close_next` that closes nothing doesn't go through the meters. A week of 1,000 meters'
idle reports took about 1 s to replay, even with such a call after each.

An invoice of 300,000 shuffled statements for 100,000 flows took 0.1 s.

## What's proved

Stet's prover checks these rules for every input to the calls under "Use it". They hold in both
bytes and packets, unless a rule says otherwise. "Where the proofs stop", below, applies to all of
them. `stet prove --list-claims` prints the claims, which are the rules as the prover reads them.

**The main rule** is in proved.stet. A period settles, each flow is billed for just what the exits
delivered, and what entered is that plus what the network dropped. That holds for any number of
entries and exits, provided that:
- Each has its own id, is enrolled, and counted the whole period.
- Each packet that an exit counted in the period is one that an entry counted in it, and none was
  duplicated.
- Every meter is read in time, with no leap that spoils the period, and its report is submitted.

**One flow** settles with those same figures even if meters off its route are missing or reset. Only
the enrolled meters on its route must have counted the whole period. No other report may show its
traffic, some meter must report, and the period must be closed once the wait is over.

**Schedules** are accepted just when neither bound is negative, and the period is longer than the
delay plus twice the skew.

**Leaps**
- After a leap, a meter counts and reports as a new one would. So it never reports a count from
  before its latest leap. Making a meter, or a leap, spoils just the periods that start no later
  than `max_delay` plus twice `max_skew` after its time. `first_whole_period` gives the next one.
- A call that fails changes nothing.
- If an entry's clock is put right by a leap or a restart, a timely packet that it colored earlier
  is never counted in a period after the spoiled ones.
- A call only stops a meter counting periods that have drained by that call's time. After one call
  with a wrong time, a meter takes timely packets again within three periods of its clock being
  right.
- A meter with a right clock doesn't leap until its next reading is overdue.

**Packets**
- An entry admits every well-formed packet that fits, if it has a counter for the flow and hasn't
  read or moved past the period. If that packet reaches such an exit within the stated delay and
  skew, it's delivered, and both ends count it under the same flow and period.
- Both ends count the size that the customer's own IP header gives, and so no tunnel overhead.
- Those hold even if routers rewrite the outer IPv6 header, pad the frame, or add any number of
  hop-by-hop, routing or destination headers before the mark.
- An exit takes a frame only if its mark follows the outer header and nothing but such headers. So
  it never reads a mark inside a customer's packet, or counts a fragment of a tunnel's packet.
- Counting a packet makes at most one call to update a counter, and never allocates. A refused
  packet changes nothing.

**Reports**
- A meter reports a period just when it has drained and its color hasn't been used again, so never
  while a timely packet could still arrive. After that, it counts nothing more in that period.
- A report adds up every packet that its meter has counted in the period since it was made or last
  leapt. It has no figures if that spoiled the period. Nor has it any if the meter was reset once
  the period may have begun, and hasn't leapt since.

**The ledger**
- It takes a report just when it's on the ledger's schedule, for an open period, from an enrolled
  meter and not early. It files it under that meter and period, and keeps it until the period
  closes, even if a cycle ends. A repeat changes nothing, and nor does a report that it rejects.
- It never takes a report that arrived before its period was over. A report is never early if its
  period had drained by a clock that's within `max_skew` of the ledger's.
- Periods close once each, in order, when they have drained, their reports are in or the wait is
  over, and a report has been taken for them or a later one. So whatever time it's given, it closes
  no period later than the latest that it has taken a report for.
- A route is refused, and changes nothing, just when it has no entry or no exit. Giving or removing
  one changes what that flow may use as described above, and no other flow's route. It changes no
  total or reason in the cycle, and routes carry over to the next cycle.
- A flow strays just when a report that the ledger took shows its traffic off its route.
- A flow is unverified just when it may use a bad meter, or else its counts can't be split into
  delivered and lost packets of 20 to 65,527 bytes. It has just those reasons, and its totals don't
  change. The period lists just the bad meters, and the flows that are unverified for their counts.
- Otherwise the flow's bill grows by just the sums of the reports. What's lost is the difference
  between the entries' and the exits' sums, and is never negative.
- A flow that would settle with no route also settles with any, and has the same figures.
- A statement's fields hold its flow's totals, and just its unverified periods, in order, each with
  the reasons that it closed with.

**Invoices**
- A list is refused just when the table under "Invoices" says, and for that reason.
- Otherwise the invoice has one line for each flow that has a statement, and no others, in rising
  order. A line has just the sums of its flow's statements: what entered, was delivered and was
  lost, and the periods in their unverified runs.
- An invoice runs from the earliest start of any statement to the latest end.
- An invoice's total is exactly the sum of its lines.
- Any order of the statements gives the same invoice, or the same refusal.
- If its statements' figures are right, an invoice bills each delivered byte that they cover just
  once, and no other byte. This is only stated in bytes, and of one invoice at a time.

**Where the proofs stop**
- They take the times that you pass, including that of a report's arrival, on trust. They also
  take it that you follow "Advice and limits".
- A meter judges by its own clock whether it counted a whole period. So a restart or a leap with the
  clock behind can wipe counts from a period that still settles, as "Clocks" shows.
- The proofs of the main rule, and of one flow, are about the oldest open period. They read the
  meters at one moment, and submit each report once. Any other order of calls is covered one call at
  a time, by the rules for leaps, reports and the ledger.
- When a period starts and can close is only proved within 18,000 years of 1970.

## What's only tested

- Whole runs of many periods and cycles are tested with every kind of call mixed.
  tests/network.tests compares their statements with a record of every packet, under reordering,
  route changes, skewed clocks, resets, restarts, and lost or repeated reports.
- That test also checks each period's figures under clocks that go far out, but for two of the
  limits above. It skips a period that an entry reported just before its clock went wrong, and a
  flow's figures in a period that counted its wrongly colored packet from an entry off its route.
- Three slow models check the answers to random calls. tests/settlement_model.tests covers closed
  periods and statements, with routes and strays. tests/closing_model.tests covers which reports are
  taken and when periods close, and tests/invoice_model.tests covers invoices.
- Tests show that one wrong time refuses timely packets for at most three periods, over a whole run
  of calls, and that if delays break the bound, a flow is still never billed more, in all, than it
  received.
- tests/limits.tests and tests/leaps.tests have examples of many of the limits above, and
  tests/replay.tests makes a ledger again from a log, both whole and shortened.
- Only tests check which reason a call gives when it fails, apart from `early` and those of
  `Invoice.new`. The same goes for the order of reasons and of strays, that `closed.flows` leaves
  out idle flows, and that a statement's runs are as long as they can be and are rightly counted.
- Only tests cover the path from a ledger's reports to an invoice, the outer header's addresses, a
  report's encoding as bytes, and the text of statements, invoices and their refusals.
- A test checks that updating a counter is one lookup. It counts packets for the most flows that a
  meter can have, under a limit on CPU time that a scan of all the counters can't meet. It would
  miss a short scan, such as one of 64.
- test/silent_meter.stet checks that a silent meter costs no memory for each flow in each period. It
  lets a ledger with 200,000 routes grow by at most 10 MB in 1,000 such periods.
- Tests check that faults off a flow's route don't slow its statement, and that more meters don't
  slow a call to `close_next` that closes nothing. In a build that isn't optimized, a month's
  statements for 200,000 routed flows, and a week of 1,000 meters' reports, each take under 30 s,
  and an invoice of 300,000 statements takes under 3 s.
- test/readme.sh runs the example above in a project of its own, and checks what it prints.

The figures under "Speed" and "Memory" were measured by hand.

## What's checked at run time

Overflow of a counter (64 bits) or a total (128 bits) panics, as does a negative `max_wait`, or a
flow, a flow count or a period that's outside its type's range.

## Working on the package

Check a change with `stet prove --thorough`, and then `stet test --thorough --scripts`. NOTES.md has
the rules that must always hold, and a few smaller ones that this file leaves out.

| Path | What's there |
|-|-|
| delivered.stet | It lists all that a caller can import. |
| metering/ | It has schedules, tunnels, meters and their reports. |
| billing/ | It has the ledger, which takes reports into an inbox, reconciles them into a closed period, and adds that to a cycle. The code calls a reason for being unverified a *doubt*. |
| billing/invoices/ | It adds statements up into invoices. |
| proved.stet | Here and in each folder above, this file proves the rules that span several calls. |
| tests/ | It has the tests of the whole package, and their helpers. A module's own tests are beside it. |
| test/ | It has the scripts that run the largest inputs, and the example above. |
