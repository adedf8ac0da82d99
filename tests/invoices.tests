// In each period from 10 on, flow 7 sends three packets of 100 bytes, of which exit 1 delivers two,
// and flow 10 sends one of 1,000 bytes, which exit 2 delivers. Flow 9 is idle, and has no route.
// Exit 1 doesn't report period 11.

import delivered {
  Cycle, InvalidInvoice, Invoice, InvoiceLine, Ledger, Overlap, Schedule, Statement, Total, Usage,
}
import ./helpers { at, counted, minutes, refusal, submit_on_time }

// The first cycle is periods 10 and 11, the second is 12 to 14, and the ledger's is still running.
type Books { first: Cycle, second: Cycle, ledger: Ledger }

fn Books.new() -> Books {
  var ledger = Ledger.new(minutes(), [:entry(1), :entry(2), :exit(1), :exit(2)], 10, max_wait: 0s)
  ledger.set_route(7, [:entry(1), :exit(1)], from: 9)
  ledger.set_route(10, [:entry(2), :exit(2)], from: 9)
  for _ in 10..=11 { close(edit ledger) }
  first = ledger.end_cycle()
  for _ in 12..=14 { close(edit ledger) }
  second = ledger.end_cycle()
  Books { first, second, ledger }
}

fn close(edit ledger: Ledger) {
  period = ledger.cycle.end_period
  submit_on_time(edit ledger, :entry(1), period, counted(3, 300))
  if period != 11 {
    submit_on_time(edit ledger, :exit(1), period, counted(2, 200))
  }

  submit_on_time(edit ledger, :entry(2), period, counted(1, 1000, flow: 10))
  submit_on_time(edit ledger, :exit(2), period, counted(1, 1000, flow: 10))
  _ = ledger.close_next(minutes().drained_at(period)) else panic("still open")
}

// The test that calls this runs once for each order.
fn in_each_order(statements: [Statement]) -> List<Statement> {
  var ordered = List<Statement>()
  for statement in statements { ordered.insert(each(0..=ordered.size), statement) }
  ordered
}

fn usage(entered: (Int, Int), delivered: (Int, Int)) -> Usage {
  Usage {
    entered: Total { bytes: entered.0, packets: entered.1 },
    delivered: Total { bytes: delivered.0, packets: delivered.1 },
  }
}

// Each line's flow, delivered bytes and unverified periods.
fn summary(invoice: Invoice) -> List<(Int, i128, Int)> {
  invoice.lines.map(line => (Int(line.flow), line.usage.delivered.bytes, line.unverified_count))
}

test "two flows' statements from two cycles add up, in any order" {
  books = Books.new()
  statements = [
    books.first.statement(7),
    books.first.statement(10),
    books.second.statement(7),
    books.second.statement(10),
  ]

  invoice = Invoice.new(in_each_order(statements))
  expect invoice == Invoice.new(statements)
  expect invoice.start == at(600) and invoice.end == at(900)
  expect summary(invoice) == [(7, 800, 1), (10, 5000, 0)]
  expect invoice.total == usage(entered: (6200, 17), delivered: (5800, 13))
  expect "{invoice}" == """
    Invoice, 1970-01-01T00:10:00.000Z to 1970-01-01T00:15:00.000Z
      flow 7: 800 bytes delivered, 400 lost, 1 period unverified
      flow 10: 5000 bytes delivered, 0 lost, 0 periods unverified
      entered    6200 bytes, 17 packets
      lost       400 bytes, 4 packets
      delivered  5800 bytes, 13 packets
    """
}

test "one statement makes an invoice with its own figures" {
  invoice = Invoice.new([Books.new().first.statement(7)])
  expect invoice.start == at(600) and invoice.end == at(720)
  expect invoice.total == usage(entered: (300, 3), delivered: (200, 2))
  expect invoice.total.lost() == Total { bytes: 100, packets: 1 }
  expect invoice.lines == [InvoiceLine { flow: 7, usage: invoice.total, unverified_count: 1 }]
}

test "time that a flow's statements don't cover is neither billed nor unverified" {
  books = Books.new()
  invoice = Invoice.new(in_each_order([books.first.statement(7), books.second.statement(10)]))
  expect invoice.start == at(600) and invoice.end == at(900)
  expect summary(invoice) == [(7, 200, 1), (10, 3000, 0)]
  expect invoice.total.delivered.bytes == 3200
}

test "the running cycle gives a bill so far" {
  var books = Books.new()
  close(edit books.ledger)
  invoice = Invoice.new(in_each_order([books.first.statement(7), books.ledger.cycle.statement(7)]))
  expect invoice.start == at(600) and invoice.end == at(960)
  expect summary(invoice) == [(7, 400, 1)]
  expect invoice.total.delivered.bytes == 400 and invoice.total.lost().bytes == 200
}

test "an idle flow has a line" {
  books = Books.new()
  invoice = Invoice.new(in_each_order([books.first.statement(9), books.first.statement(7)]))
  expect summary(invoice) == [(7, 200, 1), (9, 0, 1)]
  expect "{invoice}".lines()[2] == "  flow 9: 0 bytes delivered, 0 lost, 1 period unverified"
  expect invoice.total.delivered.bytes == 200
}

test "a statement that covers no period gives a line of zeros, and counts toward the end" {
  books = Books.new()
  invoice = Invoice.new(in_each_order([books.ledger.cycle.statement(10), books.first.statement(7)]))
  expect invoice.start == at(600) and invoice.end == at(900)
  expect invoice.lines[1..] == [InvoiceLine { flow: 10, usage: Usage {}, unverified_count: 0 }]
  expect invoice.total.delivered.bytes == 200
}

test "an invoice words its counts as a statement does" {
  var books = Books.new()
  close(edit books.ledger)

  // No meter reports the next 1,000 periods, but for exit 1 in the last.
  submit_on_time(edit books.ledger, :exit(1), 1015, :reset)
  while books.ledger.close_next(minutes().drained_at(1015)) is not none {}
  statement = books.ledger.cycle.statement(10)
  expect "{statement}".contains("1,000 periods")
  expect "{Invoice.new([statement])}".lines()[1..] == [
    "  flow 10: 1000 bytes delivered, 0 lost, 1,000 periods unverified",
    "  entered    1000 bytes, 1 packet",
    "  lost       0 bytes, 0 packets",
    "  delivered  1000 bytes, 1 packet",
  ]
}

test "an empty list is refused" {
  expect Invoice.new([]) fails :no_statements
  expect "{InvalidInvoice.no_statements}" == "an invoice needs at least one statement"
}

test "statements whose schedules differ in any way are refused" {
  (period_length, max_delay, max_skew) = each((30s, 5s, 1s), (60s, 6s, 1s), (60s, 5s, 2s))
  other = Ledger.new(Schedule.new(period_length, max_delay, max_skew), [], 10, max_wait: 0s)
  statements = in_each_order([Books.new().first.statement(7), other.cycle.statement(10)])
  expect Invoice.new(statements) fails :schedules_differ
  expect "{InvalidInvoice.schedules_differ}" == "the statements' schedules differ"
}

test "a statement that's given twice is refused, even if its flow was idle" {
  books = Books.new()
  flow = each(7, 9)
  twice = [books.first.statement(flow), books.first.statement(10), books.first.statement(flow)]
  expect refusal(in_each_order(twice)) == :overlap(Overlap { flow, start: at(600) })
}

test "a bill so far is refused beside a later statement of the same cycle" {
  var books = Books.new()
  close(edit books.ledger)
  so_far = books.ledger.cycle.statement(7)
  close(edit books.ledger)
  third = books.ledger.end_cycle()

  statements = in_each_order([so_far, books.second.statement(7), third.statement(7)])
  reason = refusal(statements) else panic("period 15 is billed twice")
  expect "{reason}"
    == "flow 7 has more than one statement for the period that starts at 1970-01-01T00:15:00.000Z"
  expect summary(Invoice.new([so_far, third.statement(10)])) == [(7, 200, 0), (10, 2000, 0)]
}

test "a statement that covers no period overlaps no other" {
  var books = Books.new()
  empty = books.ledger.cycle.statement(7)
  close(edit books.ledger)
  later = books.ledger.cycle.statement(7)

  statements = in_each_order([empty, empty, later, books.second.statement(7)])
  expect summary(Invoice.new(statements)) == [(7, 800, 0)]
  expect refusal(statements + [later]) == :overlap(Overlap { flow: 7, start: at(900) })
}

test "a list with several faults has the same reason in any order" {
  books = Books.new()
  faults = [books.first.statement(10), books.second.statement(7), books.first.statement(7)]
  var statements = in_each_order(faults) + faults
  expect refusal(statements) == :overlap(Overlap { flow: 7, start: at(600) })

  other = Ledger.new(Schedule.new(30s, max_delay: 5s, max_skew: 1s), [], 10, max_wait: 0s)
  statements.insert(each(0..=statements.size), other.cycle.statement(10))
  expect refusal(statements) == :schedules_differ
}
