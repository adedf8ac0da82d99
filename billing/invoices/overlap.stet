// Finds time that two of one flow's statements both cover, which an invoice would bill twice.

import ../../metering/tunnel { Flow }
import ../statement { Statement }

// More than one of the flow's statements covers the period that starts at `start`.
pub data Overlap { flow: Flow, start: Moment }

type Span { flow: Flow, start: Moment, end: Moment }

// The earliest overlap of the lowest flow that has one, so the statements' order can't change it.
internal fn first_overlap(statements: [Statement]) -> Overlap? {
  claim if result is some(found) { found.is_first_in(statements) } else { are_disjoint(statements) }

  // A cycle in which no period has closed covers nothing, though another may start when it does.
  spans = statements
    .map(statement => Span { flow: statement.flow, start: statement.start, end: statement.end })
    .filter(span => span.start < span.end)
    .sorted_by(span => (span.flow, span.start))

  prove every flow: Flow, moment: Moment {
    times_covered(statements, flow, moment) == spans.count(span => span.covers(flow, moment))
  }

  // Until there's an overlap, a flow's latest span is also its last to end, so only neighbors need
  // comparing.
  for i, span in spans {
    invariant every j in 0..i {
      every k in 0..j {
        spans[k].flow < spans[j].flow or spans[k].end <= spans[j].start
      }
    }

    if i > 0 and spans[i - 1].flow == span.flow and span.start < spans[i - 1].end {
      prove spans[..i].count(done => done.covers(span.flow, span.start)) >= 1

      return Overlap { flow: span.flow, start: span.start }
    }
  }

  none
}

spec fn Span.covers(self, flow: Flow, moment: Moment) -> Bool {
  @flow == flow and @start <= moment < @end
}

internal spec fn times_covered(statements: [Statement], flow: Flow, moment: Moment) -> Int {
  statements.count(
    statement => statement.flow == flow and statement.start <= moment < statement.end
  )
}

internal spec fn are_disjoint(statements: [Statement]) -> Bool {
  every flow: Flow, moment: Moment { times_covered(statements, flow, moment) <= 1 }
}

internal spec fn Overlap.is_first_in(self, statements: [Statement]) -> Bool {
  times_covered(statements, @flow, @start) > 1 and every flow: Flow, moment: Moment {
    if (flow, moment) < (@flow, @start) { times_covered(statements, flow, moment) <= 1 }
  }
}
