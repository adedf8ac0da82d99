// Adds a customer's statements up into one invoice.

import ../../metering/report { Unit }
import ../../metering/tunnel { Flow }
import ../statement { Statement, UnverifiedRun }
import ../usage { Column, Usage }
import ./overlap { Overlap, are_disjoint, first_overlap }

// The sum of one flow's statements. The reasons for its unverified periods stay on those.
pub data InvoiceLine { flow: Flow, usage: Usage = Usage {}, unverified_count: Int = 0 }

pub type Invoice {
  pub readonly start: Moment,
  pub readonly end: Moment,
  // One for each flow that has a statement, in rising order of flow.
  pub readonly lines: List<InvoiceLine>,
  pub readonly total: Usage,
}
  claim are_in_rising_order(@lines)
  claim is_total_of(@total, @lines)

pub Invoice is Equal

// Why a list of statements makes no invoice.
pub type InvalidInvoice = no_statements | schedules_differ | overlap(Overlap)

InvalidInvoice is Shown {
  fn text(self) -> Text {
    match self {
      :no_statements => "an invoice needs at least one statement"
      :schedules_differ => "the statements' schedules differ"
      :overlap(Overlap { flow, start }) =>
        "flow {flow} has more than one statement for the period that starts at {start}"
    }
  }
}

// The statements may be for any flows and from any of a ledger's cycles, in any order. But no
// two of one flow's may share a period, as a bill so far does with that cycle's later statement.
pub fn Invoice.new(statements: [Statement]) -> Invoice fails InvalidInvoice {
  claim if statements.is_empty() {
    fails :no_statements
  } else if not have_one_schedule(statements) {
    fails :schedules_differ
  } else if not are_disjoint(statements) {
    fails :overlap(found) and found.is_first_in(statements)
  } else {
    succeeds
  }

  claim if succeeds {
    is_extent_of(result.start, result.end, statements) and are_lines_of(result.lines, statements)
  }

  first = statements.first() else fail :no_statements
  if statements.any(statement => statement.schedule != first.schedule) { fail :schedules_differ }
  if first_overlap(statements) is some(found) { fail :overlap(found) }

  var start = first.start, end = first.end
  for statement in statements {
    start = min(start, statement.start)
    end = max(end, statement.end)
  }

  lines = lines_of(statements)
  Invoice { start, end, total: total_of(lines), lines }
}

fn lines_of(statements: [Statement]) -> List<InvoiceLine> {
  claim are_in_rising_order(result) and are_lines_of(result, statements)

  var lines = Map<Flow, InvoiceLine>()
  for done, statement in statements {
    invariant every flow: Flow {
      lines.has(flow) == any earlier in statements[..done] { earlier.flow == flow }
    }

    invariant every flow: Flow {
      spec so_far = lines.get(flow) else InvoiceLine { flow }
      so_far.flow == flow and so_far.adds_up(statements[..done])
    }

    edit line = lines.get_or_insert(statement.flow, InvoiceLine { flow: statement.flow })
    line.usage.add(statement.usage)
    line.unverified_count += statement.unverified_count()
  }

  lines.keys().sorted().map(flow => lines[flow])
}

fn total_of(lines: [InvoiceLine]) -> Usage {
  claim is_total_of(result, lines)

  var total = Usage {}
  for line in lines { total.add(line.usage) }
  total
}

Invoice is Shown {
  fn text(self) -> Text {
    """
      Invoice, {@start} to {@end}
        {@lines.map(line => "{line}").join("\n  ")}
        entered    {@total.entered.in_words()}
        lost       {@total.lost().in_words()}
        delivered  {@total.delivered.in_words()}
      """
  }
}

InvoiceLine is Shown {
  fn text(self) -> Text {
    traffic = "{@usage.delivered.bytes} bytes delivered, {@usage.lost().bytes} lost"
    "flow {@flow}: {traffic}, {@unverified_count.with_noun("period")} unverified"
  }
}

spec fn have_one_schedule(statements: [Statement]) -> Bool {
  every a in statements {
    every b in statements { a.schedule == b.schedule }
  }
}

// They're the earliest start and the latest end of any statement.
spec fn is_extent_of(start: Moment, end: Moment, statements: [Statement]) -> Bool {
  (every statement in statements { start <= statement.start and statement.end <= end })
    and (any statement in statements { statement.start == start })
    and (any statement in statements { statement.end == end })
}

spec fn are_in_rising_order(lines: [InvoiceLine]) -> Bool {
  lines.strictly_sorted((a, b) => a.flow < b.flow)
}

internal spec fn are_lines_of(lines: [InvoiceLine], statements: [Statement]) -> Bool {
  (every statement in statements {
    any line in lines { line.flow == statement.flow }
  })
    and (every line in lines {
      any statement in statements { statement.flow == line.flow }
    })
    and (every line in lines { line.adds_up(statements) })
}

internal spec fn InvoiceLine.adds_up(self, statements: [Statement]) -> Bool {
  @unverified_count == unverified_in(statements, @flow) and every column: Column, unit: Unit {
    @usage.amount(column, unit) == amount_in(statements, @flow, column, unit)
  }
}

internal spec fn amount_in(statements: [Statement], flow: Flow, column: Column, unit: Unit) -> Int {
  statements.sum(statement => {
    if statement.flow == flow { statement.usage.amount(column, unit) } else { 0 }
  })
}

spec fn unverified_in(statements: [Statement], flow: Flow) -> Int {
  statements.sum(statement => if statement.flow == flow {
    periods_in(statement.unverified)
  } else {
    0
  })
}

spec fn periods_in(runs: [UnverifiedRun]) -> Int {
  runs.sum(run => run.end_period - run.first_period)
}

spec fn is_total_of(total: Usage, lines: [InvoiceLine]) -> Bool {
  every column: Column, unit: Unit {
    total.amount(column, unit) == lines.sum(line => line.usage.amount(column, unit))
  }
}
