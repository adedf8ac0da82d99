// What a ledger hands back when it closes a period.

import ../metering/schedule { Period }
import ../metering/tunnel { Flow }
import ./doubt { Doubt, are_in_order, doubts_on }
import ./routes { Routes }
import ./usage { Usage }

// What became of each flow in one period.
pub type ClosedPeriod {
  pub readonly period: Period,
  // The usage of each flow that settled, unless it was idle. An unverified one has no figures.
  pub readonly flows: Map<Flow, Usage>,
  internal readonly meter_doubts: List<Doubt>,
  internal readonly routes: Routes,
  internal readonly strays: Set<Flow>,
  // The flows that may use no bad meter, but whose counts loss can't explain.
  internal readonly inconsistent: Set<Flow>,
}
  claim every doubt in @meter_doubts { doubt is not :inconsistent(_) }
  claim are_in_order(@meter_doubts)

internal fn ClosedPeriod.new(
  period: Period,
  take flows: Map<Flow, Usage>,
  take meter_doubts: List<Doubt>,
  take routes: Routes,
  take strays: Set<Flow>,
  take inconsistent: Set<Flow>,
) -> ClosedPeriod {
  proved require every doubt in meter_doubts { doubt is not :inconsistent(_) }
  proved require are_in_order(meter_doubts)

  ClosedPeriod { period, flows, meter_doubts, routes, strays, inconsistent }
}

// Whether every flow settled, and no meter was bad.
pub fn ClosedPeriod.is_settled(self) -> Bool {
  claim result == @doubts().is_empty()

  @meter_doubts.is_empty() and @inconsistent.is_empty()
}

// All of its reasons: those of entries, of exits and then of flows, each by number.
pub fn ClosedPeriod.doubts(self) -> List<Doubt> {
  claim every doubt: Doubt {
    result.has(doubt)
      == if doubt is :inconsistent(flow) {
        @doubts_about(flow).has(doubt)
      } else {
        @meter_doubts.has(doubt)
      }
  }

  @meter_doubts + @inconsistent.keys().sorted().map(flow => Doubt.inconsistent(flow))
}

// Why a flow is unverified, in the same order. It's empty if the flow settled.
pub fn ClosedPeriod.doubts_about(self, flow: Flow) -> List<Doubt> {
  spec route = @routes.of(flow, @period)

  claim result.is_empty()
    == not (@inconsistent.has(flow)
      or any doubt in @meter_doubts { @strays.has(flow) or doubt.is_on(route) })
  claim every doubt: Doubt {
    result.has(doubt)
      == if @inconsistent.has(flow) {
        doubt == :inconsistent(flow)
      } else {
        @meter_doubts.has(doubt) and (@strays.has(flow) or doubt.is_on(route))
      }
  }

  if @inconsistent.has(flow) { return [:inconsistent(flow)] }
  if @strays.has(flow) { return @meter_doubts }
  doubts_on(@routes.of(flow, @period), @meter_doubts)
}

// The flows that some report shows at a meter off their route, in rising order.
pub fn ClosedPeriod.strayed(self) -> List<Flow> { @strays.keys().sorted() }
