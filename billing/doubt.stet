// The reasons why a flow can be unverified, and the order that they're listed in.

import ../metering/report { MeterId }
import ../metering/tunnel { Flow }
import ./routes { Route, allows }

// A reason why a flow is unverified in a period.
pub type Doubt = missing(MeterId) | reset(MeterId) | conflicting(MeterId) | inconsistent(Flow)

Doubt is Shown {
  fn text(self) -> Text {
    match self {
      :missing(meter) => "{meter} didn't report"
      :reset(meter) => "{meter} was reset"
      :conflicting(meter) => "{meter} sent reports that differ"
      :inconsistent(flow) => "loss can't explain the counts for flow {flow}"
    }
  }
}

internal fn Doubt.meter(self) -> MeterId? {
  match self {
    :missing(meter) | :reset(meter) | :conflicting(meter) => meter
    :inconsistent(_) => none
  }
}

internal fn Doubt.is_on(self, route: read Route?) -> Bool {
  @meter() is some(meter) and allows(route, meter)
}

// The doubts about the meters that a flow with this route may use.
internal fn doubts_on(route: read Route?, doubts: [Doubt]) -> List<Doubt> {
  claim every doubt: Doubt {
    result.has(doubt) == (doubts.has(doubt) and doubt.is_on(route))
  }

  claim if every doubt in doubts { doubt.is_on(route) } { result == doubts }
  claim if are_in_order(doubts) { are_in_order(result) }

  doubts.filter(doubt => doubt.is_on(route))
}

// Entries come first, then exits and then flows, each by number.
fn Doubt.rank(self) -> (Int, Int, Int) {
  match self {
    :missing(:entry(number)) => (0, number, 0)
    :reset(:entry(number)) => (0, number, 1)
    :conflicting(:entry(number)) => (0, number, 2)
    :missing(:exit(number)) => (1, number, 0)
    :reset(:exit(number)) => (1, number, 1)
    :conflicting(:exit(number)) => (1, number, 2)
    :inconsistent(flow) => (2, flow, 0)
  }
}

internal fn Doubt.precedes(self, other: Doubt) -> Bool { @rank() < other.rank() }

internal spec fn are_in_order(doubts: [Doubt]) -> Bool {
  doubts.strictly_sorted((doubt, other) => doubt.precedes(other))
}

internal proof fn have_one_order(a: [Doubt], b: [Doubt]) {
  require are_in_order(a) and are_in_order(b)
  require every doubt: Doubt { a.has(doubt) == b.has(doubt) }

  claim a == b

  same_members_sorted(a, b, (doubt, other) => doubt.precedes(other))
}

internal fn in_order(take doubts: List<Doubt>) -> List<Doubt> {
  claim are_in_order(result)
  claim every doubt: Doubt { result.has(doubt) == (old doubts).has(doubt) }

  doubts.sort_by(doubt => doubt.rank())
  doubts.dedup()
  doubts
}
