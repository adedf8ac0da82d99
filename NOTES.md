# Notes

## Open questions
SPEC.md leaves these open. Each says what the package does until the owner decides otherwise.

- **What if an entry's clock goes wrong within `max_skew` after a period drains?** If the entry has
  already reported that period, an exit with a slower clock can still count a wrongly colored packet
  in it. The packet was delivered, but it can hide a real loss, against rule 1, or void the period.
  Nothing prevents it, unless entries are read `max_skew` later than they can be.
- **Can a clock that's far behind be put right in steps of up to three periods?** It's assumed not.
  With 60 s periods, an entry that admits packets at 610, 400, 500 and 612 leaps only at 400, and
  reports period 10 without its first packet, against rule 4. To the meter, that looks the same as
  one wrong time of 610, after which period 10 has to be counted.

## Rules that must always hold
1. In a settled period, the bytes that entered equal those delivered plus those that the network
   really lost, whichever routes they took, provided delays stay within the stated bound.
2. Nobody pays for a byte that wasn't delivered.
3. Nobody pays for tunnel overhead.
4. A period with a missing or reset counter is marked unverified, and nothing is estimated or billed
   for it.
5. A color is read only after its stragglers have drained.
6. Nobody pays twice, however often a report is sent.
7. Counting a packet takes one lookup, even at a leap, and leaves no record of the packet.
8. A period is unverified only for cause. A report that the ledger took is kept until its period
   closes, even if a cycle ends first.
9. A meter never reports a count from before its latest leap, nor figures for a period that had
   begun by that leap's time.
10. One wrong time never makes a meter refuse timely packets for more than three periods.
11. A meter with a right clock, read in time for every period, never leaps.

## Other rules
- A billed byte is one of the customer's IP packet, including its own header but no link padding.
- A packet of more than 65,527 bytes doesn't fit in the tunnel, and is refused.
- An exit refuses a fragment of a tunnel's packet. Fragments that a customer sends count as packets.
- A packet whose period has drained is refused, and counts as lost.
- A packet that's so late that its color is in use again is counted in that later period.
- A new meter is treated as one that was just reset, since it may have restarted.
- A reset spoils every period that has begun by any meter's clock, or that the meter has reached. A
  report that was made before it still stands, but reading that period again gives one that differs.
- Only a leap takes a meter back to an earlier period of a color. If its clock steps ahead by less
  and returns, it may refuse packets as late until the clock catches up, even after a reset.
- A period is also unverified if one meter's reports for it differ, or if loss can't explain some
  flow's counts. What was delivered and what was lost must each be a total of packets of 20 to
  65,527 bytes.
- One bad counter, or one flow that loss can't explain, makes the period unverified for everyone.
- A report from a meter that isn't enrolled is rejected, and voids nothing.
- A period with no meters enrolled and no reports is settled as idle, once `max_wait` is over.
- A closed period is never reopened, even if its missing report turns up.
- A statement counts a packet in the period that it entered in.
