test "each flow has its own tally, and idle flows are left out" {
  var bank = Bank.new(max_flows)
  bank.count(0, 4, 100)
  bank.count(max_flows - 1, 4, 20)
  bank.count(0, 4, 50)
  expect bank.read(4) == Map<Flow, Tally>.of_pairs([
    (0, Tally { packets: 2, bytes: 150 }),
    (max_flows - 1, Tally { packets: 1, bytes: 20 }),
  ])
}

test "a period that nobody read doesn't leak into the next of its color" {
  var bank = Bank.new(2)
  bank.count(0, 4, 100)
  bank.count(1, 4, 100)
  bank.count(0, 6, 20)
  expect bank.read(4) is none
  expect bank.count(1, 4, 20) fails :late
  expect bank.read(6) == Map<Flow, Tally>.of_pairs([(0, Tally { packets: 1, bytes: 20 })])
}

test "a period that has been read never changes" {
  var bank = Bank.new(1)
  bank.count(0, 4, 100)
  first = bank.read(4)
  expect bank.count(0, 4, 20) fails :late
  expect bank.read(4) == first
}

test "a cleared count doesn't come back when its period is counted again" {
  var bank = Bank.new(2)
  bank.count(0, 4, 100)
  bank.count(1, 4, 100)
  bank.clear()
  bank.count(0, 4, 20)
  expect bank.read(4) == Map<Flow, Tally>.of_pairs([(0, Tally { packets: 1, bytes: 20 })])
}

test "a flow with no counter is refused" {
  var bank = Bank.new(2)
  expect bank.count(2, 4, 100) fails :unknown_flow
}
