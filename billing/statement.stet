// One flow's figures for one cycle, and their text.

import ../metering/schedule { Period, Schedule }
import ../metering/tunnel { Flow }
import ./doubt { Doubt }
import ./usage { Usage }

// Consecutive periods that are unverified for the same reasons. `end_period` is the first one after
// them.
pub data UnverifiedRun { first_period: Period, end_period: Period, doubts: List<Doubt> }

// `usage` covers only the settled periods from `start` up to `end`. `unverified` lists the others,
// in order.
pub data Statement {
  flow: Flow,
  schedule: Schedule,
  start: Moment,
  end: Moment,
  usage: Usage,
  unverified: List<UnverifiedRun>,
}

// How many periods its runs cover.
pub fn Statement.unverified_count(self) -> Int {
  @unverified.sum(run => run.end_period - run.first_period)
}

Statement is Shown {
  fn text(self) -> Text {
    var text = """
      Flow {@flow}, {@start} to {@end}
        entered    {@usage.entered.in_words()}
        lost       {@usage.lost().in_words()}
        delivered  {@usage.delivered.in_words()}
        unverified {@unverified_count().with_noun("period", "periods")}, not included
      """

    for run in @unverified {
      times = "{@schedule.start_of(run.first_period)} to {@schedule.start_of(run.end_period)}"
      reasons = run.doubts.map(doubt => "{doubt}").join("; ")
      text.add("\n    {times}: {reasons}")
    }

    text
  }
}

// The reasons that it gives for a period, which are none if the flow settled.
internal spec fn Statement.doubts_in(self, period: Period) -> [Doubt] {
  @unverified.first_where(run => run.first_period <= period < run.end_period)?.doubts else []
}
