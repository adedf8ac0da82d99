// Lets claims speak of every packet that a meter has counted. None of this is ever compiled, so a
// running meter keeps no such record.

import ./report { Unit }
import ./schedule { Period }
import ./tunnel { Flow }

// A customer's packet, whose size is the one in its own IP header.
pub spec data Packet { flow: Flow, period: Period, size: Int } where size > 0

// How much of a flow's traffic in a period is among these packets.
pub spec fn traffic_in(packets: [Packet], flow: Flow, period: Period, unit: Unit) -> Int {
  packets.sum(packet => {
    if packet.flow != flow or packet.period != period {
      0
    } else {
      match unit {
        :packets => 1
        :bytes => packet.size
      }
    }
  })
}
