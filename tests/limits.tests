// The mistakes and limits that README.md warns of, and its ways around them. Period 10 runs from
// 600 to 660, and drains at 666. Meters are read a second after that, and the wait is over at 696.

import delivered { MeterId, Report, Usage }
import ./helpers { at, counted, report_of, runs_of, send, usage_of_packets }
import ./link { Link, new_entry, new_exit }

// Flow 7's usage, and its unverified runs.
type Bill = (Usage, List<(Int, Int, Text)>)

// Returns whether the report's meter was enrolled, which is the only reason to reject one here.
fn Link.takes(edit self, report: Report, seconds: Int) -> Bool {
  @ledger.submit(report, at(seconds)) catch :not_enrolled { return false }
  true
}

// Closes period 10, once its wait is over.
fn Link.first_bill(edit self) -> Bill {
  expect @close_all(at(696)) == [10]
  statement = @ledger.cycle.statement(7)
  (statement.usage, runs_of(statement))
}

fn settled(entered: Int, delivered: Int) -> Bill { (usage_of_packets(entered, delivered), []) }

fn unverified(reasons: Str) -> Bill { (Usage {}, [(10, 10, reasons)]) }

test "a planned outage needs retire first, since a later call overrides an earlier one" {
  (is_retired_first, taken) = each((true, [10, 13].list()), (false, [10].list()))
  var link = Link {}
  if is_retired_first { link.ledger.retire(:exit(1), from: 11) }
  link.ledger.enroll(:exit(1), from: 13)
  if not is_retired_first { link.ledger.retire(:exit(1), from: 11) }

  for period in 10..=13 {
    expect link.takes(report_of(:exit(1), period), 847) == taken.has(period)
  }
}

// Exit 2 is made in period 11, and delivers a packet of period 10. All three meters are then read.
fn Link.take_over(edit self) {
  frame = send(edit @entry, at(659))
  var exit = new_exit(at(661), number: 2)
  expect exit.deliver(frame, at(662)).period == 10
  @read_both(at(667))
  _ = @takes(exit.report(10, at(667)), 667)
}

test "an exit that takes over just after a period starts has to be enrolled for the one before" {
  (from, bill) = each((11, settled(entered: 1, delivered: 0)), (10, unverified("exit 2 was reset")))
  var link = Link {}
  link.ledger.enroll(:exit(2), from)
  link.take_over()
  expect link.first_bill() == bill
}

test "an exit that takes over just after a period starts has to be routed to for the one before" {
  (from, bill) = each((11, settled(entered: 1, delivered: 0)), (10, unverified("exit 2 was reset")))
  var link = Link {}
  link.ledger.enroll(:exit(2), from: 10)
  link.ledger.set_route(7, [:entry(1), :exit(1)], from: 9)
  link.ledger.set_route(7, [:entry(1), :exit(2)], from)
  link.take_over()
  expect link.first_bill() == bill
}

test "a wrongly colored packet hides a loss in a period that its entry isn't enrolled for" {
  (from, bill) =
    each((11, settled(entered: 1, delivered: 1)), (10, unverified("entry 2 was reset")))

  var link = Link {}, slow = new_entry(at(10), number: 2)
  link.ledger.enroll(:entry(2), from)
  _ = send(edit link.entry, at(610))                       // This one is dropped.
  _ = link.exit.deliver(send(edit slow, at(11)), at(662))  // It really enters at 661.

  var restarted = new_entry(at(663), number: 2)
  link.read_both(at(667))
  _ = link.takes(restarted.report(10, at(667)), 667)
  expect link.first_bill() == bill
}

test "what leaves by a silent exit looks lost, unless that exit is on the flow's route" {
  (route, bill) = each(
    ([MeterId.entry(1), :exit(1)].list(), settled(entered: 1, delivered: 0)),
    ([MeterId.entry(1), :exit(1), :exit(2)].list(), unverified("exit 2 didn't report")),
  )

  var link = Link {}, silent = new_exit(at(590), number: 2)
  link.ledger.enroll(:exit(2), from: 10)
  link.ledger.set_route(7, route, from: 9)
  _ = silent.deliver(send(edit link.entry, at(610)), at(611))
  link.read_both(at(667))
  expect link.first_bill() == bill
}

test "a packet that's two periods late is lost in its own, and can hide a loss in the later one" {
  is_another_dropped = each(false, true)
  var link = Link {}
  frame = send(edit link.entry, at(610))
  link.read_both(at(667))
  expect link.first_bill() == settled(entered: 1, delivered: 0)

  link.read_both(at(727))
  expect link.exit.deliver(frame, at(730)).period == 12
  if is_another_dropped { _ = send(edit link.entry, at(735)) }
  link.read_both(at(787))
  expect link.close_all(at(816)) == [11, 12]

  statement = link.ledger.cycle.statement(7)
  if is_another_dropped {
    expect statement.usage == usage_of_packets(entered: 2, delivered: 1)
    expect statement.unverified.is_empty()
  } else {
    expect statement.usage == usage_of_packets(entered: 1, delivered: 0)
    expect runs_of(statement) == [(12, 12, "loss can't explain the counts for flow 7")]
  }
}

test "a clock that's far behind, and is put right in small steps, loses counts unnoticed" {
  var entry = new_entry(at(590))
  for seconds in [610, 400, 500, 612] { _ = send(edit entry, at(seconds)) }
  expect entry.report(10, at(667)).reading == counted(1, 100)
}

test "a wrong time closes periods only if a meter and the ledger share it" {
  wild = at(6_000_000)
  var link = Link {}
  report = link.exit.report(99_998, wild)
  expect link.ledger.submit(report, at(667)) fails :early
  expect link.close_all(wild).is_empty()

  link.ledger.submit(report, wild)
  expect link.close_all(wild) == List.filled_by(99_989, i => 10 + i)
  expect link.ledger.cycle.statement(7).unverified_count() == 99_989
}
