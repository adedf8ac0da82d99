// Counts the bytes that a carrier's network really delivered, by coloring packets in alternating
// batches (RFC 9341). README.md shows how the parts fit together.

pub module

import ./metering/schedule
import ./metering/tunnel

pub type Period = schedule.Period
pub type Schedule = schedule.Schedule
pub type InvalidSchedule = schedule.InvalidSchedule

pub const headroom = tunnel.headroom
pub const max_flows = tunnel.max_flows
pub const max_packet_size = tunnel.max_packet_size
pub type Flow = tunnel.Flow
pub type Tunnel = tunnel.Tunnel
pub type Refusal = tunnel.Refusal
