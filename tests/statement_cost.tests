// What a routed flow's statement costs mustn't depend on the meters that it doesn't use.

import delivered { Ledger, MeterId, Reading }
import random
import tasks
import ./helpers { counted, minutes, submit_on_time }

const period_count = 1000
const own_meters: List<MeterId> = [:entry(0), :exit(0)]

type Fault = missing | reset | conflicting

// What happens to flow 7 itself. Its statement has one run at most.
type Story = healthy | dead_exit | rerouted | strays_once

fn report(edit ledger: Ledger, meter: MeterId, fault: Fault?, reading: Reading = :counted(Map())) {
  period = ledger.cycle.end_period
  readings: List<Reading> = match fault {
    none => [reading]
    some(:missing) => []
    some(:reset) => [:reset]
    some(:conflicting) => [reading, :reset]
  }

  for sent in readings { submit_on_time(edit ledger, meter, period, sent) }
}

// Going through the other meters' faults would be hundreds of times the work, so the limit has
// plenty of room on both sides.
test "a statement isn't slowed by faults off its flow's route" {
  fault = each(Fault.all)
  story = each(Story.all)
  others = List.filled_by(20, number => MeterId.exit(1 + number))
  var ledger = Ledger.new(minutes(), own_meters + others, 0, max_wait: 0s), rng = random.new(1)
  ledger.set_route(7, own_meters, from: -1)
  if story is :rerouted {
    ledger.set_route(7, [:entry(0), :exit(99)], from: period_count / 2)
  }

  for period in 0..period_count {
    report(edit ledger, :entry(0), none)
    report(edit ledger, :exit(0), if story is :dead_exit { fault } else { none })
    if story is :strays_once and period == period_count / 2 {
      for meter in others { report(edit ledger, meter, :conflicting, counted(1, 100)) }
    } else {
      // The first few are bad all the time, and the rest come and go.
      for i, meter in others {
        report(edit ledger, meter, if i < 5 or rng.chance(0.5) { fault } else { none })
      }
    }

    _ = ledger.close_next(minutes().drained_at(period)) else panic("the wait is over")
  }

  unverified = match story {
    :healthy | :rerouted => 0
    :dead_exit => period_count
    :strays_once => 1
  }

  cycle = ledger.end_cycle()
  tasks.isolated(limits: tasks.Limits { cpu: :total(1s) }, () => {
    for _ in 0..10_000 { expect cycle.statement(7).unverified_count() == unverified }
  })
}
