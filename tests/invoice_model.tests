// Compares invoices with a slow model, which goes through every flow's periods one at a time.

import delivered { Flow, Invoice, InvoiceLine, Overlap, Statement, Total, UnverifiedRun, Usage }
import random
import ./helpers { at, minutes, refusal }

const flows: List<Flow> = [0, 9, 10, 1_048_575]
const periods: List<Int> = [-3, -2, -1, 0, 1, 2, 3, 4]

// What became of one flow in one period. Its packets have 100 bytes.
data Outcome { flow: Flow, period: Int, is_verified: Bool, delivered: Int, lost: Int }

// The periods that one statement is for.
data Cut { flow: Flow, first: Int, end: Int }

fn Cut.has(self, outcome: Outcome) -> Bool {
  outcome.flow == @flow and @first <= outcome.period < @end
}

fn usage_in(outcomes: [Outcome]) -> Usage {
  verified = outcomes.filter(outcome => outcome.is_verified)
  delivered = verified.sum(outcome => outcome.delivered)
  entered = delivered + verified.sum(outcome => outcome.lost)
  Usage {
    entered: Total { packets: entered, bytes: 100 * entered },
    delivered: Total { packets: delivered, bytes: 100 * delivered },
  }
}

fn Cut.statement(self, outcomes: [Outcome]) -> Statement {
  covered = outcomes.filter(outcome => @has(outcome))
  Statement {
    flow: @flow,
    schedule: minutes(),
    start: at(60 * @first),
    end: at(60 * @end),
    usage: usage_in(covered),
    unverified: covered
      .chunks_by(outcome => outcome.is_verified)
      .filter(run => not run[0].is_verified)
      .map(run => UnverifiedRun {
        first_period: run[0].period,
        end_period: run[0].period + run.size,
        doubts: [:missing(:exit(1))],
      }),
  }
}

// They're in order of flow, and then of period.
fn draw_outcomes(edit rng: random.Rng) -> List<Outcome> {
  flows.flat_map(flow => periods.map(period => {
    Outcome {
      flow,
      period,
      is_verified: rng.chance(0.7),
      delivered: rng.below(9),
      lost: rng.below(3),
    }
  }))
}

fn draw_cut(edit rng: random.Rng) -> Cut {
  start = rng.below(periods.size)
  length = rng.between(0, min(4, periods.size - start))
  Cut { flow: flows[rng.below(flows.size)], first: periods[start], end: periods[start] + length }
}

test "invoices and their refusals agree with a slow model" (seed: u64) {
  var rng = random.new(seed)
  outcomes = draw_outcomes(edit rng)
  cuts = List.filled_by(rng.between(1, 8), _ => draw_cut(edit rng))
  statements = cuts.map(cut => cut.statement(outcomes))

  if outcomes.first_where(outcome => cuts.count(cut => cut.has(outcome)) > 1) is some(twice) {
    expect refusal(statements)
      == :overlap(Overlap { flow: twice.flow, start: at(60 * twice.period) })
    return
  }

  billed = outcomes.filter(outcome => cuts.any(cut => cut.has(outcome)))
  lines = flows.filter(flow => cuts.any(cut => cut.flow == flow)).map(flow => {
    own = billed.filter(outcome => outcome.flow == flow)
    unverified_count = own.count(outcome => not outcome.is_verified)
    InvoiceLine { flow, usage: usage_in(own), unverified_count }
  })

  invoice = Invoice.new(statements)
  expect invoice.lines == lines and invoice.total == usage_in(billed)
  expect invoice.start == cuts.map(cut => at(60 * cut.first)).min()
  expect invoice.end == cuts.map(cut => at(60 * cut.end)).max()
}
