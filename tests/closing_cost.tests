// Asking a ledger to close a period that isn't due mustn't cost more for having many meters.

import delivered { Ledger, MeterId }
import random
import tasks
import ./helpers { minutes, report_of }

const meter_count = 5000

type Order = forward | backward | shuffled

// Why the oldest period stays open until the last report, or after it.
type Holdup = nothing_else | not_drained | dead_meter | retired_meters | changing_roster

// Going through the meters at each try would be thousands of times the work, so the limit has
// plenty of room on both sides.
test "a try that closes nothing costs the same with many meters" {
  order = each(Order.all)
  holdup = each(Holdup.all)
  var meters = List.filled_by(meter_count, number => MeterId.exit(number)), rng = random.new(1)
  var ledger = Ledger.new(minutes(), meters, 0, max_wait: 24h)
  match order {
    :forward => {}
    :backward => meters.reverse()
    :shuffled => rng.shuffle(edit meters)
  }

  if holdup is :dead_meter { _ = meters.pop() }
  if holdup is :retired_meters {
    for meter in meters.split_off(meter_count / 2) { ledger.retire(meter, from: 0) }
  }

  tasks.isolated(limits: tasks.Limits { cpu: :total(1s) }, () => {
    var replayed = copy ledger
    for period in 0..2 {
      arrived = minutes().drained_at(period)
      now = if holdup is :not_drained { minutes().start_of(0) } else { arrived }
      for meter in meters {
        if holdup is :changing_roster { replayed.enroll(meter, from: period) }
        replayed.submit(report_of(meter, period, :reset), arrived)
        while replayed.close_next(now) is not none {}
      }
    }

    expect replayed.cycle.end_period == if holdup is :not_drained | :dead_meter { 0 } else { 2 }
  })
}
