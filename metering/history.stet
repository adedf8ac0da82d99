// Lets claims speak of every packet that a meter has counted. None of this is ever compiled, so a
// running meter keeps no such record.

import ./report { Unit }
import ./schedule { Period }
import ./tunnel { Flow }

// A customer's packet, whose size is the one in its own IP header.
pub spec data Packet { flow: Flow, period: Period, size: Int } where 20 <= size <= 65_527

// Whether that many packets can add up to that many bytes.
pub spec fn are_whole_packets(packets: Int, bytes: Int) -> Bool {
  20 * packets <= bytes <= 65_527 * packets
}

// How much of a flow's traffic in a period is among these packets.
pub spec fn traffic_in(packets: [Packet], flow: Flow, period: Period, unit: Unit) -> Int {
  packets.sum(packet => {
    if packet.flow != flow or packet.period != period {
      0
    } else {
      match unit {
        :packets => 1
        :bytes => packet.size
      }
    }
  })
}
