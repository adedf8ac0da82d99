// Adds a customer's statements up into one invoice.

import ../metering/tunnel { Flow }
import ./cycle { Statement, amount }
import ./overlap { Overlap, are_disjoint, first_overlap }
import ./usage { Usage }

// The sum of one flow's statements. The reasons for its unverified periods stay on those.
pub data InvoiceLine { flow: Flow, usage: Usage = Usage {}, unverified_count: Int = 0 }

pub type Invoice {
  pub readonly start: Moment,
  pub readonly end: Moment,
  // One for each flow that has a statement, in rising order of flow.
  pub readonly lines: List<InvoiceLine>,
  pub readonly total: Usage,
}

pub Invoice is Equal

// Why a list of statements makes no invoice.
pub type InvalidInvoice = no_statements | schedules_differ | overlap(Overlap)

InvalidInvoice is Shown {
  fn text(self) -> Text {
    match self {
      :no_statements => "an invoice needs at least one statement"
      :schedules_differ => "the statements' schedules differ"
      :overlap(Overlap { flow, start }) =>
        "flow {flow} has more than one statement for the period that starts at {start}"
    }
  }
}

// The statements may be for any flows and from any of a ledger's cycles, in any order. But no
// two of one flow's may share a period, as a bill so far does with that cycle's later statement.
pub fn Invoice.new(statements: [Statement]) -> Invoice fails InvalidInvoice {
  claim if statements.is_empty() {
    fails :no_statements
  } else if not have_one_schedule(statements) {
    fails :schedules_differ
  } else if not are_disjoint(statements) {
    fails :overlap(found) and found.is_first_in(statements)
  } else {
    succeeds
  }

  first = statements.first() else fail :no_statements
  if statements.any(statement => statement.schedule != first.schedule) { fail :schedules_differ }
  if first_overlap(statements) is some(found) { fail :overlap(found) }

  var start = first.start, end = first.end
  for statement in statements {
    start = min(start, statement.start)
    end = max(end, statement.end)
  }

  lines = lines_of(statements)
  Invoice { start, end, total: total_of(lines), lines }
}

internal spec fn have_one_schedule(statements: [Statement]) -> Bool {
  every a in statements {
    every b in statements { a.schedule == b.schedule }
  }
}

fn lines_of(statements: [Statement]) -> List<InvoiceLine> {
  var lines = Map<Flow, InvoiceLine>()
  for statement in statements {
    edit line = lines.get_or_insert(statement.flow, InvoiceLine { flow: statement.flow })
    line.usage.add(statement.usage)
    line.unverified_count += statement.unverified_count()
  }

  lines.keys().sorted().map(flow => lines[flow])
}

fn total_of(lines: [InvoiceLine]) -> Usage {
  var total = Usage {}
  for line in lines { total.add(line.usage) }
  total
}

Invoice is Shown {
  fn text(self) -> Text {
    """
      Invoice, {@start} to {@end}
        {@lines.map(line => "{line}").join("\n  ")}
        entered    {amount(@total.entered)}
        lost       {amount(@total.lost())}
        delivered  {amount(@total.delivered)}
      """
  }
}

InvoiceLine is Shown {
  fn text(self) -> Text {
    traffic = "{@usage.delivered.bytes} bytes delivered, {@usage.lost().bytes} lost"
    "flow {@flow}: {traffic}, {@unverified_count.with_noun("period")} unverified"
  }
}
