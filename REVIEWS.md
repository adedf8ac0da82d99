# Reviews

## 2027-01-08, at 1559a92

One bug, of speed. I saw no wrong figure while the caller kept its side of the bargain.

Below, periods are 60 s, `max_delay` is 5 s, `max_skew` is 1 s and `max_wait` is 30 s. Times are
seconds since 1970, ledgers start at period 10, and a packet is 100 bytes of flow 7.

### Bug: a month's statements take minutes, slowed by meters that the flows don't use

**Input.** Enroll entries and exits 0 to 499. From period 9, give each flow f of 200,000 the route
of entry and exit `f % 500`. Close 43,200 periods (30 days) of reports with no traffic, leaving out
one report in 1,000 at random. Those meters, losses and flows are the routes ticket's own numbers.
End the cycle, and call `cycle.statement(f)` for each flow.

**Right answer.** A few seconds, since a statement has only about 87 runs. If just flow 0's own two
meters lose their reports, its statement is identical, and takes 0.0035 ms in place of 0.77 ms.

**What it did.** The 200,000 statements took **169 s**, though closing the whole month took 5 s.
With exits 480 to 499 dead all month and on nobody's route, a ledger of only 50,000 flows took **273
s**. At those rates, 1,048,576 flows would take 15 and 95 minutes. README.md gives 0.5 ms for one
statement, but not the time for all of them, or with dead meters.

### Gaps for the owner to decide

I saw each of these. The first four break what README.md asks of a caller, so they aren't bugs.

1. **One wrong time given to the ledger stops all billing until that time.** In period 10, run
   README.md's loop, `while ledger.close_next(now) is not none {}`, with `now` at 6,000,000. It
   closes 99,989 periods as unverified, and their reports, 69 days' worth, are then rejected as
   closed. A meter recovers from that same time. Should a ledger?
2. **An exit that isn't enrolled lets its flow settle as all lost, even if it's the only exit on the
   route.** That's easy to do by accident: to plan an outage, call `enroll(:exit(1), 12)` and then
   `retire(:exit(1), 10)`. The later call cancels the earlier, as neither README.md nor NOTES.md
   says. The exit's report for period 12 is rejected, and its delivered packet settles as lost.
3. **A restart that puts a wrong clock right doesn't wait out wrong colors, as a leap does.** An
   entry admits a packet at 656 with its clock at 70, and is made anew at 657. The exit delivers
   that packet at 660. One admitted at 670 is dropped, yet period 11 settles with 100 bytes
   delivered and none lost. With `reset` in place of the restart, it's unverified. This isn't among
   the "three limits".
4. **A hand-made statement whose `start` is its `end` is billed as often as it's given.** With 100
   bytes, and given twice, it makes an invoice for 200. A ledger's empty statements have no usage.
5. **A `Ledger`, a `Cycle` or a `Statement` can't be saved by `bytes.encode`,** as a report can. The
   compiler refuses each. To survive a restart in mid-cycle, or keep statements for a quarter's
   invoice, a caller has to replay its calls or write a format of its own. README.md doesn't say so.

These limits, which README.md gives, also behave as it says. A copied packet hides a loss and is
billed twice. A damaged report can change a bill. A restart with the clock two periods behind, or a
stray to a silent exit, settles delivered bytes as lost. A packet that's a minute late is billed in
a later period, where it hides a loss.

### What I tried that held

All from separate projects that import the package.

- A known answer from packets to invoice: 1,048,576 flows, with and without routes, over seven
  periods in three cycles, one still running. Packets were at the edges of the period, delay and
  skew, and reports were encoded, repeated and lost. Every line was right. Its 3.1 million shuffled
  statements made an invoice in 1.1 s, and the same one in reverse order.
- Invoices of no statements, empty ones, one given twice or a million times, a bill so far with its
  own cycle or the next, schedules that differ only in delay, and totals past 2^64.
- Packets of 19, 20, 65,527 and 65,528 bytes, and a tunnel's frame inside another.
- 5 million damaged frames, 2 million damaged reports, and a report cut short at each byte. None
  panicked, and none of those reports got more billed than had entered.
- Periods of 1 µs and of the longest Duration, periods before 1970 and near both ends of their
  range, and the longest `max_wait`.

## 2027-01-08, at d0b442c

Two bugs: a wrong bill, and one of speed. I looked where the review above didn't, at meters that are
read while their clocks are wrong, at takeovers, and at a ledger's time and memory over days. The
schedule and the units are as above, and meters are made at 590.

### Bug 1: a report made by a fast clock settles that period when it really comes

**Input.** Enroll entry 1 and exit 1. The exit's clock is 600 s fast from 605 until 730, and is then
put right, so it leaps both ways. Each minute, read `last_drained(now)` from each meter by its own
clock, the entry at 7 s past and the exit at 8 s past, and submit the report at once. Run
README.md's `close_next` loop every second, with the right time. Packets are admitted at 610 and
670, and delivered a second later. One more is admitted at 1270, in period 21, and **dropped**.

**Right answer.** Period 21 has 100 bytes lost and none delivered, or else is unverified. Nothing is
billed, since the only deliveries were in periods 10 and 11, which are unverified (NOTES.md's rules
2 and 4). The clock did break `max_skew`, but the meter noticed, and every clock had been right for
over eight minutes when period 21 began. This isn't one of README.md's "three limits".

**What it did.** At 728 the ledger took the exit's report for period 21, which held the packet from
670. At 1327, **period 21 settled with 100 bytes delivered and none lost,** and the invoice billed
them. The exit's true report came a second later, and was rejected as closed.

- If the true report comes before the entry's, the period is unverified for reports that differ. If
  it's lost, the period settles wrongly and nothing is even rejected.
- A fast entry does the same, in the order that README.md advises, with exits read first. With
  packets admitted at 1270 and 1280 and the second dropped, period 21 settled with none lost.
- A clock that was an hour fast for three minutes gave two wrong periods, an hour later.

tests/network.tests never reads a meter while its clock is wrong.

### Bug 2: calling `close_next` after each report takes minutes

**Input.** Enroll entries and exits 0 to 499. Submit a week of reports with no traffic (10,080
periods), in order and with none missing. After each one, run README.md's `close_next` loop with the
time at which it was read, a second after its period drained.

**Right answer.** A few seconds. With that loop run once a period, the same reports take 1.4 s.

**What it did.** It took **175 s**, which would be 12 minutes for a month. A live ledger wouldn't
notice 17 ms a period. It hurts when a caller replays its calls after a restart, as gap 5 above
makes it do.

### Gaps for the owner to decide

I saw each of these, and they're numbered on from those above.

6. **One wrong time at a meter can stop billing until that time.** In period 10, read and submit
   every unread period up to `last_drained(now)` from an exit, with `now` at 6,000,000. The meter
   recovers at its next call, and the ledger's own time is always right. But the ledger keeps those
   reports, so 99,989 periods (69 days) close as "exit 1 was reset", though true reports came in
   time.
7. **An exit that takes over just after a flip carries the period before.** A packet is admitted at
   659. Exit 2 is made at 661, in period 11, and delivers it at 662. If exit 2 is enrolled from 11,
   period 10 settles with that packet lost. So it does if exit 2 is enrolled from 10, but is put on
   the flow's route from 11. Naming 10 makes it unverified, which is right. README.md speaks of the
   period in which a meter starts or a route changes, and doesn't say to name the one before.
8. **Closed periods that a caller keeps take gigabytes if routes change.** With 200,000 routed flows
   and no traffic, a day's `ClosedPeriod`s took 16 MB. With 10 random flows rerouted each period,
   they took 2.8 GB. Each ended `Cycle` that's kept takes 37 MB, even if no route changed.
9. **Enrolling a meter that's already enrolled takes memory for good.** README.md says to "enroll a
   meter for every period". Doing just that for 1,000 meters took 135 MB in a week, though a cycle
   ended each day.
10. **A silent meter does cost memory for flows that stray on and off,** as README.md warns and
    NOTES.md's rule 15 doesn't. With one dead exit, and 20,000 flows that are off their routes and
    busy only every other period, the ledger grew by 227 MB in 1,000 periods. If they're busy in
    every period, it grows by 13 MB.

### What I tried that held

All from a separate project that imports the package.

- An hour of packets with a link that fails, and right clocks, against a record of every packet.
- Changing a schedule, a cycle's totals, an invoice or a meter from outside. The compiler refuses
  each.
- Showing a refusal, a rejection, a reason and the errors of routes, reading and schedules.
- A meter with no flows or a negative number, and a prefetch of a flow that it doesn't have.
- Odd IPv4 header lengths, and IPv6 packets with no payload. Both ends counted the same size.
- A day of 10 route changes a period, with closed periods dropped, took 0.2 s and 7 MB. Routes of
  101 meters take 4 KB a flow.
