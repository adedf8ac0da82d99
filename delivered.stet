// Counts the bytes that a carrier's network really delivered, by coloring packets in alternating
// batches (RFC 9341). README.md shows how the parts fit together.

pub module

import ./metering/schedule

pub type Period = schedule.Period
pub type Schedule = schedule.Schedule
pub type InvalidSchedule = schedule.InvalidSchedule
