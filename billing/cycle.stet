// Adds closed periods up into statements.

import ../metering/schedule { Period, Schedule }
import ../metering/tunnel { Flow }
import ./reconcile { Outcome, usage_of }
import ./usage { Total, Usage }

// A run of consecutive periods, such as a month's. It keeps one total for each flow.
pub type Cycle {
  pub readonly schedule: Schedule,
  pub readonly first_period: Period,
  // The first period that it doesn't cover.
  pub readonly end_period: Period,
  pub readonly flows: Map<Flow, Usage> = Map(),
  pub readonly unverified: List<Period> = [],
}

internal fn Cycle.new(schedule: Schedule, first_period: Period) -> Cycle {
  Cycle { schedule, first_period, end_period: first_period }
}

internal fn Cycle.add_period(edit self, outcome: Outcome) {
  claim @end_period == old @end_period + 1

  claim if outcome is :settled(flows) {
    @unverified == old @unverified and every flow: Flow {
      spec before = usage_of(old @flows, flow)
      spec added = usage_of(flows, flow)
      usage_of(@flows, flow).entered.bytes == before.entered.bytes + added.entered.bytes
        and usage_of(@flows, flow).delivered.bytes == before.delivered.bytes + added.delivered.bytes
    }
  } else {
    @unverified == old @unverified + [old @end_period] and identical(@flows, old @flows)
  }

  match outcome {
    :settled(flows) => for flow, usage in flows {
      edit total = @flows.get_or_insert(flow, Usage {})
      total.entered.add(usage.entered)
      total.delivered.add(usage.delivered)
    }
    :unverified(_) => @unverified.push(@end_period)
  }

  @end_period += 1
}

// `usage` covers only the settled periods from `start` up to `end`. `unverified` lists the others.
pub data Statement {
  flow: Flow,
  start: Moment,
  end: Moment,
  usage: Usage,
  unverified: List<Period>,
}

pub fn Cycle.statement(self, flow: Flow) -> Statement {
  claim result.usage == usage_of(@flows, flow) and result.unverified == @unverified

  Statement {
    flow,
    start: @schedule.start_of(@first_period),
    end: @schedule.start_of(@end_period),
    usage: @flows.get(flow) else Usage {},
    unverified: @unverified,
  }
}

Statement is Shown {
  fn text(self) -> Text {
    """
      Flow {@flow}, {@start} to {@end}
        entered    {amount(@usage.entered)}
        lost       {amount(@usage.lost())}
        delivered  {amount(@usage.delivered)}
        unverified {@unverified.size.with_noun("period", "periods")}, not included
      """
  }
}

fn amount(total: Total) -> Text {
  noun = if total.packets == 1 { "packet" } else { "packets" }
  "{total.bytes} bytes, {total.packets} {noun}"
}
