// Which meters have to report for each period, as the network grows and shrinks.

import ../metering/report { MeterId }
import ../metering/schedule { Period }

// A change holds from its period on, and overrides those that were made before it.
type Change { from: Period, is_enrolled: Bool }

internal type Roster { changes: Map<MeterId, List<Change>> }

internal fn Roster.new() -> Roster { Roster { changes: Map() } }

internal fn Roster.set(edit self, meter: MeterId, from: Period, is_enrolled: Bool) {
  claim every other: MeterId, period: Period {
    @has(other, period)
      == if other == meter and period >= from { is_enrolled } else { (old self).has(other, period) }
  }

  @changes.get_or_insert(meter, []).push(Change { from, is_enrolled })
}

internal fn Roster.has(self, meter: MeterId, period: Period) -> Bool {
  changes = @changes.get(meter) else return false
  changes.last_where(change => change.from <= period) is some(latest) and latest.is_enrolled
}

internal fn Roster.meters(self, period: Period) -> List<MeterId> {
  claim every meter: MeterId { result.has(meter) == @has(meter, period) }

  @changes.keys().filter(meter => @has(meter, period))
}
