// Counts the bytes that a carrier's network really delivered, by coloring packets in alternating
// batches (RFC 9341). README.md shows how the parts fit together.

pub module

import ./billing/closed_period
import ./billing/cycle
import ./billing/doubt
import ./billing/invoices/invoice
import ./billing/invoices/overlap
import ./billing/ledger
import ./billing/statement
import ./billing/usage
import ./metering/bank
import ./metering/edge
import ./metering/meter
import ./metering/report
import ./metering/schedule
import ./metering/tunnel

pub type Period = schedule.Period
pub type Schedule = schedule.Schedule
pub type InvalidSchedule = schedule.InvalidSchedule

pub const headroom = tunnel.headroom
pub const max_flows = tunnel.max_flows
pub const max_packet_size = tunnel.max_packet_size
pub type Flow = tunnel.Flow
pub type Tunnel = tunnel.Tunnel
pub type Refusal = tunnel.Refusal

pub type Entry = edge.Entry
pub type Exit = edge.Exit
pub type Delivery = edge.Delivery
pub type FlowCount = bank.FlowCount
pub type Unreadable = meter.Unreadable

pub type MeterId = report.MeterId
pub type Report = report.Report
pub type Reading = report.Reading
pub type Tally = report.Tally

pub type Ledger = ledger.Ledger
pub type Rejection = ledger.Rejection
pub type InvalidRoute = ledger.InvalidRoute
pub type ClosedPeriod = closed_period.ClosedPeriod
pub type Doubt = doubt.Doubt
pub type Cycle = cycle.Cycle
pub type Statement = statement.Statement
pub type UnverifiedRun = statement.UnverifiedRun
pub type Usage = usage.Usage
pub type Total = usage.Total

pub type Invoice = invoice.Invoice
pub type InvoiceLine = invoice.InvoiceLine
pub type InvalidInvoice = invoice.InvalidInvoice
pub type Overlap = overlap.Overlap
