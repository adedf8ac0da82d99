// A network that copies a packet breaks its side of the bargain. Where the counts give that away,
// nobody may be billed for it.

import delivered { Entry, Exit, Ledger }
import ./helpers { at, is_void, minutes, send }

test "a copied packet isn't billed as a loss that's smaller than any packet" {
  var entry = Entry.new(1, minutes(), 8, at(-30)), exit = Exit.new(1, minutes(), 8, at(-30))

  // The counts end up 1 packet and 1 byte apart.
  for (size, copies) in [(100, 2), (81, 0), (20, 0)] {
    frame = send(edit entry, at(1), size)
    for _ in 0..copies { _ = exit.deliver(frame, at(2)) }
  }

  var ledger = Ledger.new(minutes(), [entry.id(), exit.id()], 0, max_wait: 30s)
  ledger.submit(entry.report(0, at(66)), at(66))
  ledger.submit(exit.report(0, at(66)), at(66))
  expect is_void(ledger.close_next(at(66)), [:inconsistent(7)])
  expect ledger.cycle.statement(7).usage.delivered.bytes == 0
}
