import tasks
import ../tests/helpers {
  at, backbone, counted, detoured, ipv4_packet, minutes, send, with_headroom,
}
import ./report { Reading }
import ./tunnel { max_flows }

fn new_entry() -> Entry { Entry.new(1, minutes(), flow_count: 8, now: at(-30)) }

fn new_exit() -> Exit { Exit.new(1, minutes(), flow_count: 8, now: at(-30)) }

test "a straggler is counted in the period that it entered in, though it's overtaken" {
  var entry = new_entry(), exit = new_exit()
  straggler = send(edit entry, at(59))
  expect exit.deliver(send(edit entry, at(60), size: 300), at(61)).period == 1
  expect exit.deliver(straggler, at(64))
    == Delivery { flow: 7, period: 0, packet: ipv4_packet(100) }

  expect entry.report(0, at(66)).reading == counted(1, 100)
  expect exit.report(0, at(66)).reading == counted(1, 100)
  expect entry.report(1, at(126)).reading == counted(1, 300)
  expect exit.report(1, at(126)).reading == counted(1, 300)
}

test "neither end counts headers, detours or padding" {
  var entry = new_entry(), exit = new_exit()
  var frame = with_headroom(ipv4_packet(28) + List.filled(18, u8(0)))
  size = entry.admit(edit frame, 7, backbone(), at(1))
  expect size == 48 + 28
  expect exit.deliver(detoured(frame[..size], 3) + [0, 0], at(2)).packet == ipv4_packet(28)
  expect entry.report(0, at(66)).reading == counted(1, 28)
  expect exit.report(0, at(66)).reading == counted(1, 28)
}

test "a period can be read from when it drains until its color is reused" {
  var entry = new_entry()
  expect entry.report(0, at(66) - 1us) fails :not_drained
  idle = Report { meter: :entry(1), schedule: minutes(), period: 0, reading: :counted(Map()) }
  expect entry.report(0, at(66)) == idle
  _ = send(edit entry, at(119))
  expect entry.report(0, at(119)) == idle
  _ = send(edit entry, at(120))
  expect entry.report(0, at(120)) fails :overwritten
}

test "an exit isn't read while the slowest packet could still arrive" {
  var entry = new_entry(), exit = new_exit()
  slowest = send(edit entry, at(60) - 1us)
  expect exit.report(0, each(at(60), at(61), at(66) - 1us)) fails :not_drained
  expect exit.deliver(slowest, at(66) - 1us).period == 0
  expect exit.report(0, at(66)).reading == counted(1, 100)
}

test "a packet that comes after its period has drained isn't counted" {
  var entry = new_entry(), exit = new_exit()
  expect exit.deliver(send(edit entry, at(59)), at(66)) fails :late
  expect exit.report(0, at(67)).reading == :counted(Map())
}

test "a clock that steps back can't change what was reported" {
  var entry = new_entry()
  _ = entry.report(0, at(66))
  expect send(edit entry, at(59)) fails :late
}

test "a frame with no room for the headers is refused" {
  var entry = new_entry(), frame = ipv4_packet(40)
  expect entry.admit(edit frame, 7, backbone(), at(1)) fails :malformed
}

test "a reset or a restart spoils the current period and the unread one, but not the next" {
  var entry = new_entry(), exit = new_exit()
  _ = exit.deliver(send(edit entry, at(30)), at(31))
  if each(true, false) { exit.reset(at(62)) } else { exit = Exit.new(1, minutes(), 8, at(62)) }
  _ = exit.deliver(send(edit entry, at(63), size: 200), at(64))
  expect exit.report(0, at(66)).reading == :reset
  _ = exit.deliver(send(edit entry, at(120), size: 300), at(121))
  expect exit.report(1, at(126)).reading == :reset
  expect exit.report(2, at(186)).reading == counted(1, 300)
}

test "a reset spoils the next period once the fastest clock may have begun it" {
  (now, reading) = each((at(59) - 1us, Reading.counted(Map())), (at(59), Reading.reset))
  var entry = new_entry(), exit = new_exit()
  entry.reset(now)
  exit.reset(now)
  expect entry.report(1, at(126)).reading == reading
  expect exit.report(1, at(126)).reading == reading
}

test "a restart spoils the next period if a wrongly colored packet could still reach it" {
  (now, reading) = each((at(653) - 1us, Reading.counted(Map())), (at(653), Reading.reset))
  var entry = Entry.new(1, minutes(), 8, now), exit = Exit.new(1, minutes(), 8, now)
  expect entry.report(11, at(726)).reading == reading
  expect exit.report(11, at(726)).reading == reading
}

test "a reset doesn't wait out wrong colors, or cut a restart's wait short" {
  (made, reading) = each((at(590), Reading.counted(Map())), (at(653), Reading.reset))
  var entry = Entry.new(1, minutes(), 8, made), exit = Exit.new(1, minutes(), 8, made)
  entry.reset(at(653))
  exit.reset(at(653))
  expect entry.report(11, at(726)).reading == reading
  expect exit.report(11, at(726)).reading == reading
}

test "a period that's read again after a reset has no figures" {
  var entry = new_entry()
  _ = send(edit entry, at(30))
  expect entry.report(0, at(66)).reading == counted(1, 100)
  entry.reset(at(67))
  expect entry.report(0, at(68)).reading == :reset
}

test "a reset that also sends the clock back is still reported" {
  var entry = Entry.new(1, minutes(), 8, at(590))
  _ = send(edit entry, at(600))
  entry.reset(each(at(0), at(500)))  // Only the first is a leap.
  expect entry.report(10, at(666)).reading == :reset
}

test "a prefetch takes anything, and counts nothing" (flow: Flow, noise: List<u8>) {
  var entry = new_entry(), exit = new_exit()
  entry.prefetch(flow, at(1))
  exit.prefetch(noise)
  exit.prefetch(send(edit entry, at(1)))
  expect entry.report(0, at(66)).reading == counted(1, 100)
  expect exit.report(0, at(66)).reading == :counted(Map())
}

// These are 40,000 lookups. Searching or sweeping the counters, for each packet, new period or
// leap, would be 500,000 times the work, so the limit has plenty of room on both sides.
test "a packet's cost doesn't grow with the number of flows" {
  gap = each(1us, 60s, 181s, -181s)
  tasks.isolated(limits: tasks.Limits { cpu: :total(2s) }, () => {
    var entry = Entry.new(1, minutes(), max_flows, at(-30))
    var exit = Exit.new(1, minutes(), max_flows, at(-30))
    var frame = with_headroom(ipv4_packet(20))
    tunnel = backbone()
    for i in 0..20_000 {
      flow = max_flows / 2 + i
      now = at(0) + gap * i
      entry.prefetch(flow, now)
      _ = entry.admit(edit frame, flow, tunnel, now)
      exit.prefetch(frame)
      expect exit.deliver(frame, now).flow == flow
    }
  })
}
