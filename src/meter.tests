import ./fixtures { packet_costing, start }

// Adds full packets at these times, and returns whether that's over 120 kbit/s, or one in 100 ms.
fn is_over_rate(times_ms: [Int], reserved: Rate = 120) -> Bool {
  var meter = Meter()
  for ms in times_ms {
    meter.add(packet_costing(1500, start + ms * 1ms), reserved, interval: 50ms)
  }

  meter.is_over_rate
}

test "a pair with no reservation is over its rate at once" { expect is_over_rate([0], reserved: 0) }

test "after its grace period, a pair may send a full allowance and then its rate" {
  in_grace = List.filled(40, 0) + [50]
  expect not is_over_rate(in_grace + [51, 51, 151, 251])
  expect is_over_rate(in_grace + [51, 51, 51])
  expect is_over_rate(in_grace + [51, 51, 151, 250])
}

test "the grace period is counted from the first packet that's beyond the rate" {
  expect not is_over_rate([0, 0, 100, 200] + List.filled(40, 299) + List.filled(40, 349))
}

test "there's no second grace period, however much later a pair goes beyond its rate" {
  expect is_over_rate(List.filled(3, 0) + List.filled(3, 60_000) + [120_000])
}

test "a pair is held to its new rate" {
  (reserved, is_over): (Rate, Bool) = each((120, false), (119, true))
  var meter = Meter()
  for ms in [0, 0, 0, 51, 51] { meter.add(packet_costing(1500, start + ms * 1ms), 120, 50ms) }
  for ms in [151, 251] {
    meter.add(packet_costing(1500, start + ms * 1ms), reserved, 50ms)
  }

  expect meter.is_over_rate == is_over
}
