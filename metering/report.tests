import ../tests/helpers { minutes }

test "a report can be sent as bytes" (meter: MeterId, period: Period, reading: Reading) {
  report = Report { meter, schedule: minutes(), period, reading }
  encoded = bytes.encode(report)
  expect bytes.try_decode<Report>(encoded) == report
  expect bytes.try_decode<Report>(encoded[..encoded.size - 1]) is none
}
