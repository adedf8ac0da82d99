import ../tests/helpers { counted }

const meters: List<MeterId> = [:entry(1), :entry(2), :exit(1), :exit(2)]

// Has the first few meters report these readings.
fn inbox_of(readings: [Reading]) -> Inbox {
  var inbox = Inbox.new()
  for i, reading in readings { inbox.add(meters[i], reading) }
  inbox
}

fn four_readings() -> List<Reading> {
  [counted(5, 500), counted(1, 100), counted(1, 50), counted(3, 400)]
}

test "a flow that used several entries and exits is added up over them" {
  :settled(flows) = inbox_of(four_readings()).reconcile(meters) else panic("unverified")
  expect flows.keys() == [7]
  expect flows[7].entered == Total { packets: 6, bytes: 600 }
  expect flows[7].delivered == Total { packets: 4, bytes: 450 }
  expect flows[7].lost() == Total { packets: 2, bytes: 150 }
}

test "each missing or reset counter is named" {
  inbox = inbox_of([counted(5, 500), :reset, counted(5, 500)])
  expect inbox.reconcile(meters) == :unverified([:missing(:exit(2)), :reset(:entry(2))])
}

test "a repeated report changes nothing, and one that differs is believed neither way" {
  var inbox = inbox_of(four_readings())
  once = inbox.reconcile(meters)
  inbox.add(:exit(1), counted(1, 50))
  expect inbox.reconcile(meters) == once
  inbox.add(:exit(1), each(counted(1, 51), Reading.reset))
  expect inbox.reconcile(meters) == :unverified([:conflicting(:exit(1))])
}

test "counts that loss can't explain are unverified" {
  delivered = each(counted(3, 150), counted(1, 201), counted(2, 150), counted(1, 200))
  inbox = inbox_of([counted(2, 200), :counted(Map()), delivered, :counted(Map())])
  expect inbox.reconcile(meters) == :unverified([:inconsistent(7)])
}

test "a flow that was delivered but never entered is unverified" {
  inbox = inbox_of([:counted(Map()), :counted(Map()), counted(1, 20), :counted(Map())])
  expect inbox.reconcile(meters) == :unverified([:inconsistent(7)])
}

test "full counters add up without overflow" {
  inbox = inbox_of(List.filled(4, counted(1, 0xffff_ffff_ffff_ffff)))
  :settled(flows) = inbox.reconcile(meters) else panic("unverified")
  expect "{flows[7].delivered.bytes}" == "36893488147419103230"
}
