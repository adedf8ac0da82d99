# Notes

README.md explains the terms.

## Rules that must always hold
1. In a period in which a flow settles, its bytes that entered equal those delivered plus those that
   the network really lost, within the bounds and limits that README.md states.
2. Nobody pays for a byte that wasn't delivered, or for tunnel overhead. Nobody pays twice, however
   often a report is sent or a statement is given.
3. A flow is unverified in a period in which it may use a bad meter, and nothing is estimated or
   billed for it.
4. A flow is unverified only for cause. Within the stated bounds, one that keeps to its route, with
   no bad meter on it, settles, whichever other meters are missing or reset.
5. Routes never change the figures of a flow that would settle without them, or leave it unverified.
6. A color is read only after its stragglers have drained.
7. Counting a packet takes one lookup, even at a leap, and leaves no record of the packet.
8. A meter never reports a count from before its latest leap. It reports no figures for a period
   that a leap or a restart spoiled, which includes every one that had begun.
9. Once a leap or a restart puts an entry's clock right, no timely packet that it colored before is
   counted in a period after the spoiled ones. Such a packet hides no loss if, for the period that
   counts it, the entry is enrolled and on the flow's route, and hadn't reported before its clock
   was put right.
10. One wrong time never makes a meter refuse timely packets for more than three periods.
11. A meter with a right clock, read in time for every period from when it's made, never leaps.
12. A report that arrives early never affects a bill, and one from a meter whose clock is within the
    skew of the ledger's is never early.
13. A report that the ledger took is kept until its period closes, even if a cycle ends first.
14. Whatever time the ledger is given, it closes no period later than the latest one that it has
    taken a report for.
15. A closed period never changes, even if a route is given for it or its missing report turns up.
16. A meter that stays silent doesn't cost a ledger memory for each flow in each period, except that
    a flow that strays on and off takes room each time that changes its reasons.
17. An invoice's total is exactly the sum of its lines, in bytes and in packets.
18. The order of the statements never changes an invoice, or the reason why they're refused.

## Other rules
- A packet of more than 65,527 bytes doesn't fit in the tunnel, and is refused.
- Link padding isn't billed. Each fragment that a customer sends counts as a packet.
- A reset spoils every period that has begun by any meter's clock, or that the meter has reached. A
  report that was made before it still stands.
- Only a leap takes a meter back to an earlier period of a color. If its clock steps ahead by less
  and returns, it may refuse packets as late until the clock catches up, even after a reset.
- Straying is judged by the routes as they are when the period closes. A tally of no packets and no
  bytes isn't traffic.
- A period with no meters enrolled and no reports settles as idle, but only once `max_wait` is over.
- Reasons are in order of entries, exits and then flows, each by number. A meter's "was reset"
  precedes its "sent reports that differ", and is only given if its first report said so.
- A run of unverified periods that crosses the end of a cycle is split there.
- A statement that covers no period counts toward an invoice's start and end, and gets its flow a
  line, but shares a period with no other.
- The text of a statement or an invoice has commas in a count of periods, but not of bytes or
  packets.
