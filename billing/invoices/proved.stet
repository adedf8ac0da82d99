// This file is only here for its proofs, which follow statements into an invoice.

import ../../metering/history { Packet }
import ../../metering/schedule { Schedule }
import ../../metering/tunnel { Flow }
import ../statement { Statement }
import ./invoice { InvalidInvoice, Invoice, InvoiceLine, amount_in, are_lines_of }
import ./overlap { are_disjoint, times_covered }

// Statements make the same invoice in any order, or are refused for the same reason.
pub proof fn order_never_matters(a: [Statement], b: [Statement]) {
  require is_permutation(a, b)

  claim refusal_of(a) == refusal_of(b)
  claim if Invoice.new(a) returns first and Invoice.new(b) returns second {
    identical(first, second)
  }

  permutation_has_same_items(a, b)
  prove every flow: Flow, moment: Moment {
    times_covered(a, flow, moment) == times_covered(b, flow, moment)
  }

  prove every first: Invoice, second: Invoice {
    if are_lines_of(first.lines, a) and are_lines_of(second.lines, b) {
      identical(first.lines, second.lines) and first.total == second.total
    }
  } by {
    // The second has all of the first's lines.
    lines_are_shared(first.lines, second.lines, a, b)

    // The first has all of the second's.
    lines_are_shared(second.lines, first.lines, b, a)

    // There's only one way to put those in rising order.
    same_members_sorted(first.lines, second.lines, (line, other) => line.flow < other.flow)
  }
}

fn refusal_of(statements: [Statement]) -> InvalidInvoice? {
  _ = Invoice.new(statements) catch reason { return reason }
  none
}

proof fn lines_are_shared(
  first: [InvoiceLine],
  second: [InvoiceLine],
  a: [Statement],
  b: [Statement],
) {
  require is_permutation(a, b) and are_lines_of(first, a) and are_lines_of(second, b)

  claim every line in first { second.has(line) }

  prove every line: InvoiceLine, other: InvoiceLine {
    if line.flow == other.flow and line.adds_up(a) and other.adds_up(b) { line == other }
  }
}

// Suppose that each statement bills just those of the `delivered` packets that it covers. Whichever
// statements are given, a line then bills a packet once if any of its flow's covers it, and
// otherwise not at all.
pub proof fn nobody_pays_twice(statements: [Statement], schedule: Schedule, delivered: [Packet]) {
  require every statement in statements {
    statement.usage.delivered.bytes
      == delivered.sum(packet => bytes_billed(statement, statement.flow, packet, schedule))
  }

  claim if Invoice.new(statements) returns invoice {
    every line in invoice.lines {
      line.usage.delivered.bytes
        == delivered.sum(packet => bytes_owed(statements, line.flow, packet, schedule))
    }
  }

  prove every flow: Flow {
    if are_disjoint(statements) {
      amount_in(statements, flow, :delivered, :bytes)
        == delivered.sum(packet => bytes_owed(statements, flow, packet, schedule))
    }
  } by {
    prove every packet in delivered {
      bytes_owed(statements, flow, packet, schedule)
        == statements.sum(statement => bytes_billed(statement, flow, packet, schedule))
    } by {
      is_billed_once(statements, flow, packet, schedule)
    }

    // Adding up by statement comes to the same as adding up by packet.
    sum_by_rows_or_columns(
      statements,
      delivered,
      (statement, packet) => bytes_billed(statement, flow, packet, schedule),
      statement => {
        if statement.flow == flow { statement.usage.amount(:delivered, :bytes) } else { 0 }
      },
      packet => bytes_owed(statements, flow, packet, schedule),
    )
  }
}

proof fn is_billed_once(statements: [Statement], flow: Flow, packet: Packet, schedule: Schedule) {
  require times_covered(statements, packet.flow, schedule.start_of(packet.period)) <= 1

  claim bytes_owed(statements, flow, packet, schedule)
    == statements.sum(statement => bytes_billed(statement, flow, packet, schedule))
}

spec fn bytes_owed(statements: [Statement], flow: Flow, packet: Packet, schedule: Schedule) -> Int {
  is_covered = any statement in statements { covers(statement, packet, schedule) }
  if packet.flow == flow and is_covered { packet.size } else { 0 }
}

spec fn bytes_billed(statement: Statement, flow: Flow, packet: Packet, schedule: Schedule) -> Int {
  if packet.flow == flow and covers(statement, packet, schedule) { packet.size } else { 0 }
}

spec fn covers(statement: Statement, packet: Packet, schedule: Schedule) -> Bool {
  statement.flow == packet.flow
    and statement.start <= schedule.start_of(packet.period) < statement.end
}
