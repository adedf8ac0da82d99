# Notes

## Rules that must always hold
1. In a period in which a flow settles, its bytes that entered equal those delivered plus those that
   the network really lost, within the bounds and limits that README.md states.
2. Nobody pays for a byte that wasn't delivered.
3. Nobody pays for tunnel overhead.
4. A flow is unverified in a period in which it may use a bad meter, and nothing is estimated or
   billed for it. A meter is bad if its report is missing, says reset, or differs from another.
5. A color is read only after its stragglers have drained.
6. Nobody pays twice, however often a report is sent or a statement is given.
7. Counting a packet takes one lookup, even at a leap, and leaves no record of the packet.
8. A flow's period is unverified only for cause. A report that the ledger took is kept until its
   period closes, even if a cycle ends first.
9. A meter never reports a count from before its latest leap, nor figures for a period that had
   begun by that leap's time.
10. One wrong time never makes a meter refuse timely packets for more than three periods.
11. A meter with a right clock, read in time for every period, never leaps.
12. Within the stated bounds, a flow that keeps to its route, with no bad meter on it, settles with
    just what was delivered and lost, whichever other meters are missing or reset.
13. Routes never change the figures of a flow that would settle without them, or leave it
    unverified.
14. A closed period never changes, even if a route is given for it or its missing report turns up.
15. A meter that stays silent doesn't cost a ledger memory for each flow in each period, except that
    a flow that strays on and off takes room each time that changes its reasons.
16. An invoice's total is exactly the sum of its lines, in bytes and in packets.
17. The order of the statements never changes an invoice, or the reason why they're refused.
18. A report that arrives early never affects a bill, and one from a meter whose clock is within the
    skew of the ledger's is never early.
19. Whatever time the ledger is given, it closes no period later than the latest one that it has
    taken a report for.
20. Once a leap or a restart puts an entry's clock right, no timely packet that it colored before is
    counted in a period after the spoiled ones. Such a packet hides no loss if the entry is enrolled
    and on the flow's route in the period that counts it, and hadn't already reported that period.

## Other rules
- An entry stays on a route no longer than it's given, even if it reports a reset.
- A new meter leaps by the same rule as any other, even before its first whole period.
- A billed byte is one of the customer's IP packet, including its own header but no link padding.
- A packet of more than 65,527 bytes doesn't fit in the tunnel, and is refused.
- An exit refuses a fragment of a tunnel's packet. Fragments that a customer sends count as packets.
- A packet whose period has drained is refused, and counts as lost.
- A packet that's so late that its color is in use again is counted in that later period.
- A reset spoils every period that has begun by any meter's clock, or that the meter has reached. A
  report that was made before it still stands, but reading that period again gives one that differs.
- Only a leap takes a meter back to an earlier period of a color. If its clock steps ahead by less
  and returns, it may refuse packets as late until the clock catches up, even after a reset.
- A flow that may use no bad meter is still unverified if loss can't explain its counts, and no
  other flow is. What was delivered and what was lost must each be a total of packets of 20 to
  65,527 bytes.
- A flow with no route may use every meter. A route needs an entry and an exit, and enrolls neither.
- In the period that a route is given from, the flow may also use all that it could before the call.
  In later periods, the call overrides earlier ones.
- A flow strays if any report that the ledger took shows its traffic off its route, and then has no
  route for that period. A tally of no packets and no bytes isn't traffic.
- Straying is judged by the routes as they are when the period closes.
- Reasons are in order of entries, exits and then flows, each by number. A meter's "was reset"
  precedes its "sent reports that differ", and is only given if its first report said so.
- A statement lists its own flow's unverified periods, as runs that have the same reasons. A run
  that crosses the end of a cycle is split there.
- A report from a meter that isn't enrolled is rejected, and voids nothing.
- A period with no meters enrolled and no reports is settled as idle, once `max_wait` is over and a
  later period's report has been taken.
- A statement counts a packet in the period that it entered in.
- An invoice has a line for each flow that has a statement, in rising order, which adds up that
  flow's usage and unverified periods. Time that its statements don't cover counts as neither.
- An invoice runs from the earliest start to the latest end. A statement that covers no period
  counts toward those and gets its flow a line, but shares a period with no other.
- A list is refused if it's empty, or else if its schedules differ in any of their three durations,
  or else if two of one flow's statements share a period, even an idle one. That reason names the
  lowest such flow, and its first such period.
- As on a statement, an invoice's text has commas in a count of periods, but not of bytes or packets.
