# Reviews

## 2027-01-08, at 1559a92

One bug, of speed. I saw no wrong figure while the caller kept its side of the bargain.

Below, periods are 60 s, `max_delay` is 5 s, `max_skew` is 1 s and `max_wait` is 30 s. Times are
seconds since 1970, ledgers start at period 10, and a packet is 100 bytes of flow 7.

### Bug: a month's statements take minutes, slowed by meters that the flows don't use

**Input.** Enroll entries and exits 0 to 499. From period 9, give each flow f of 200,000 the route
of entry and exit `f % 500`. Close 43,200 periods (30 days) of reports with no traffic, leaving out
one report in 1,000 at random. Those meters, losses and flows are the routes ticket's own numbers.
End the cycle, and call `cycle.statement(f)` for each flow.

**Right answer.** A few seconds, since a statement has only about 87 runs. If just flow 0's own two
meters lose their reports, its statement is identical, and takes 0.0035 ms in place of 0.77 ms.

**What it did.** The 200,000 statements took **169 s**, though closing the whole month took 5 s.
With exits 480 to 499 dead all month and on nobody's route, a ledger of only 50,000 flows took **273
s**. At those rates, 1,048,576 flows would take 15 and 95 minutes. README.md gives 0.5 ms for one
statement, but not the time for all of them, or with dead meters.

### Gaps for the owner to decide

I saw each of these. The first four break what README.md asks of a caller, so they aren't bugs.

1. **One wrong time given to the ledger stops all billing until that time.** In period 10, run
   README.md's loop, `while ledger.close_next(now) is not none {}`, with `now` at 6,000,000. It
   closes 99,989 periods as unverified, and their reports, 69 days' worth, are then rejected as
   closed. A meter recovers from that same time. Should a ledger?
2. **An exit that isn't enrolled lets its flow settle as all lost, even if it's the only exit on the
   route.** That's easy to do by accident: to plan an outage, call `enroll(:exit(1), 12)` and then
   `retire(:exit(1), 10)`. The later call cancels the earlier, as neither README.md nor NOTES.md
   says. The exit's report for period 12 is rejected, and its delivered packet settles as lost.
3. **A restart that puts a wrong clock right doesn't wait out wrong colors, as a leap does.** An
   entry admits a packet at 656 with its clock at 70, and is made anew at 657. The exit delivers
   that packet at 660. One admitted at 670 is dropped, yet period 11 settles with 100 bytes
   delivered and none lost. With `reset` in place of the restart, it's unverified. This isn't among
   the "three limits".
4. **A hand-made statement whose `start` is its `end` is billed as often as it's given.** With 100
   bytes, and given twice, it makes an invoice for 200. A ledger's empty statements have no usage.
5. **A `Ledger`, a `Cycle` or a `Statement` can't be saved by `bytes.encode`,** as a report can. The
   compiler refuses each. To survive a restart in mid-cycle, or keep statements for a quarter's
   invoice, a caller has to replay its calls or write a format of its own. README.md doesn't say so.

These limits, which README.md gives, also behave as it says. A copied packet hides a loss and is
billed twice. A damaged report can change a bill. A restart with the clock two periods behind, or a
stray to a silent exit, settles delivered bytes as lost. A packet that's a minute late is billed in
a later period, where it hides a loss.

### What I tried that held

All from separate projects that import the package.

- A known answer from packets to invoice: 1,048,576 flows, with and without routes, over seven
  periods in three cycles, one still running. Packets were at the edges of the period, delay and
  skew, and reports were encoded, repeated and lost. Every line was right. Its 3.1 million shuffled
  statements made an invoice in 1.1 s, and the same one in reverse order.
- Invoices of no statements, empty ones, one given twice or a million times, a bill so far with its
  own cycle or the next, schedules that differ only in delay, and totals past 2^64.
- Packets of 19, 20, 65,527 and 65,528 bytes, and a tunnel's frame inside another.
- 5 million damaged frames, 2 million damaged reports, and a report cut short at each byte. None
  panicked, and none of those reports got more billed than had entered.
- Periods of 1 µs and of the longest Duration, periods before 1970 and near both ends of their
  range, and the longest `max_wait`.
