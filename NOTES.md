# Notes

## Open questions
SPEC.md leaves these open. Each says what the package does until the owner decides otherwise.

- **Should one bad counter void the period for every customer?** It does. After a route change any
  flow may have used any meter, so nobody's figures can be checked without it.
- **Which header carries the color?** The AltMark option (RFC 9343) of an IPv6 tunnel. Its flow id
  has 20 bits, so a network has at most 1,048,576 flows.
- **What happens to a packet that arrives after its period has drained?** The exit refuses it, so
  the statement is right to call it lost.

## Rules that must always hold
1. In a settled period, the bytes that entered equal those delivered plus those that the network
   really lost, whichever routes they took, provided delays stay within the stated bound.
2. Nobody pays for a byte that wasn't delivered.
3. Nobody pays for tunnel overhead.
4. A period with a missing or reset counter is marked unverified, and nothing is estimated or billed
   for it.
5. A color is read only after its stragglers have drained.
6. Nobody pays twice, however often a report is sent.
7. Counting a packet takes one lookup, and leaves no record of the packet.
