// Finds time that two of one flow's statements both cover, which an invoice would bill twice.

import ../metering/tunnel { Flow }
import ./cycle { Statement }

// More than one of the flow's statements covers the period that starts at `start`.
pub data Overlap { flow: Flow, start: Moment }

type Span { flow: Flow, start: Moment, end: Moment }

// The earliest overlap of the lowest flow that has one, so the statements' order can't change it.
internal fn first_overlap(statements: [Statement]) -> Overlap? {
  // A cycle in which no period has closed covers nothing, though another may start when it does.
  spans = statements
    .map(statement => Span { flow: statement.flow, start: statement.start, end: statement.end })
    .filter(span => span.start < span.end)
    .sorted_by(span => (span.flow, span.start))

  for i, span in spans {
    if i > 0 and spans[i - 1].flow == span.flow and span.start < spans[i - 1].end {
      return Overlap { flow: span.flow, start: span.start }
    }
  }

  none
}
