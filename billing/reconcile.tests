import ../metering/edge { Entry }
import ../metering/report { Reading, Tally }
import ../tests/helpers { at, backbone, counted, is_void, minutes }
import ./usage { Total }

const meters: List<MeterId> = [:entry(1), :entry(2), :exit(1), :exit(2)]

// Has the first few meters report these readings.
fn inbox_of(readings: [Reading]) -> Inbox {
  var inbox = Inbox.new()
  for i, reading in readings { inbox.add(meters[i], reading) }
  inbox
}

fn close(inbox: Inbox, missing: [MeterId] = []) -> ClosedPeriod {
  reconcile(inbox, 0, missing, Routes.new())
}

fn four_readings() -> List<Reading> {
  [counted(5, 500), counted(1, 100), counted(1, 50), counted(3, 400)]
}

test "a flow that used several entries and exits is added up over them" {
  closed = close(inbox_of(four_readings()))
  expect closed.is_settled()
  expect closed.flows.keys() == [7]
  expect closed.flows[7].entered == Total { packets: 6, bytes: 600 }
  expect closed.flows[7].delivered == Total { packets: 4, bytes: 450 }
  expect closed.flows[7].lost() == Total { packets: 2, bytes: 150 }
}

test "each missing or reset counter is named" {
  inbox = inbox_of([counted(5, 500), :reset, counted(5, 500)])
  expect is_void(close(inbox, missing: [:exit(2)]), [:reset(:entry(2)), :missing(:exit(2))])
}

test "reasons are in order of entries and then exits, and a reset precedes a conflict" {
  var inbox = Inbox.new()
  for meter in [MeterId.exit(-1), :entry(10)] {
    inbox.add(meter, :reset)
    inbox.add(meter, counted(1, 20))
  }

  expect is_void(close(inbox, missing: [:exit(3), :entry(11), :entry(9)]), [
    :missing(:entry(9)),
    :reset(:entry(10)),
    :conflicting(:entry(10)),
    :missing(:entry(11)),
    :reset(:exit(-1)),
    :conflicting(:exit(-1)),
    :missing(:exit(3)),
  ])
}

test "a repeated report changes nothing, and one that differs is believed neither way" {
  var inbox = inbox_of(four_readings())
  once = close(inbox)
  inbox.add(:exit(1), counted(1, 50))
  expect close(inbox) == once
  inbox.add(:exit(1), each(counted(1, 51), Reading.reset))
  expect is_void(close(inbox), [:conflicting(:exit(1))])
}

test "counts that loss can't explain are unverified" {
  delivered = each(counted(3, 150), counted(1, 201), counted(2, 150), counted(1, 200))
  inbox = inbox_of([counted(2, 200), :counted(Map()), delivered, :counted(Map())])
  expect is_void(close(inbox), [:inconsistent(7)])
}

// Shares the bytes evenly among the packets, and asks a real entry whether it would admit them.
fn could_be_sent(packets: Int, bytes: Int) -> Bool {
  if packets == 0 { return bytes == 0 }
  var entry = Entry.new(1, minutes(), 8, at(-30))
  var frame = List.filled(48 + 0xffff, u8(0x45))
  for size in [bytes / packets, bytes.ceil_div(packets)] {
    frame.store_be16(48 + 2, u16.of(size) else return false)
    _ = entry.admit(edit frame, 7, backbone(), at(1)) catch _ { return false }
  }

  true
}

// Each total that's at, or a byte away from, what a few packets of one size would add up to.
fn each_total() -> (Int, Int) {
  packets = each(0, 1, 3)
  (packets, max(packets * each(20, 1500, 65_527) + each(-1, 0, 1), 0))
}

test "counts settle just when real packets could have been delivered and lost to give them" {
  (packets, bytes) = each_total()
  (lost_packets, lost_bytes) = each_total()
  entered = counted(u64(packets + lost_packets), u64(bytes + lost_bytes))
  delivered = counted(u64(packets), u64(bytes))
  inbox = inbox_of([entered, :counted(Map()), delivered, :counted(Map())])
  expect close(inbox).is_settled()
    == (could_be_sent(packets, bytes) and could_be_sent(lost_packets, lost_bytes))
}

test "a flow that was delivered but never entered is unverified" {
  inbox = inbox_of([:counted(Map()), :counted(Map()), counted(1, 20), :counted(Map())])
  expect is_void(close(inbox), [:inconsistent(7)])
}

test "each flow that loss can't explain is named in order, and the others settle" {
  one = Tally { packets: 1, bytes: 20 }
  delivered = Reading.counted(Map<Flow, Tally>.of_pairs([(9, one), (7, one), (3, one)]))
  inbox = inbox_of([counted(1, 20), :counted(Map()), delivered, :counted(Map())])
  closed = close(inbox)
  expect not closed.is_settled() and closed.doubts() == [:inconsistent(3), :inconsistent(9)]
  expect closed.doubts_about(3) == [:inconsistent(3)] and closed.doubts_about(7).is_empty()
  expect closed.flows.keys() == [7]
}

test "a tally of nothing leaves its flow idle" {
  closed = close(inbox_of(List.filled(4, counted(0, 0))))
  expect closed.is_settled() and closed.flows.is_empty()
}

test "full counters add up without overflow" {
  inbox = inbox_of(List.filled(4, counted(1 << 50, 0xffff_ffff_ffff_ffff)))
  closed = close(inbox)
  expect closed.is_settled()
  expect "{closed.flows[7].delivered.bytes}" == "36893488147419103230"
}
