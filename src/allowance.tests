import ./fixtures { start }

fn Allowance.bytes_after(self, time: Duration) -> Int { @millibits_at(start + time) / 8000 }

test "an allowance starts empty, and covers a packet just when it has grown to its size" {
  allowance = Allowance(80, start)
  expect allowance.bytes_after(0s) == 0
  expect not allowance.covers(200, start + 19999us) and allowance.covers(200, start + 20ms)
}

test "it stops at 3,000 bytes or a tenth of a second's worth, however long it's left" {
  (kbit, bytes): (Speed, Int) = each((1, 3000), (240, 3000), (242, 3025), (1_000_000, 12_500_000))
  expect Allowance(kbit, start).bytes_after(each(24s, 1h, 24h * 365 * 100)) == bytes
}

test "nothing is lost to rounding, however often it's counted" {
  var allowance = Allowance(1, start)
  for micros in 1..=8000 { allowance.change_rate(1, start + micros * 1us) }
  expect allowance.bytes_after(8ms) == 1
}

test "what's spent grows back, and the time that it was full gives nothing" {
  var allowance = Allowance(80, start)
  allowance.spend(1500, start + 1m)
  expect allowance.bytes_after(1m) == 1500 and allowance.bytes_after(1m + 10ms) == 1600
}

test "a change of rate keeps what has grown, cut to the new ceiling" {
  var allowance = Allowance(80, start)
  allowance.change_rate(800, start + 100ms)
  expect allowance.bytes_after(100ms) == 1000 and allowance.bytes_after(150ms) == 6000
  allowance.change_rate(8, start + 1s)
  allowance.change_rate(800, start + 1s)
  expect allowance.bytes_after(1s) == 3000
}

test "no time is counted twice when a packet is paid for by an earlier reading of the clock" {
  var allowance = Allowance(80, start)
  allowance.change_rate(80, start + 100ms)
  allowance.spend(200, start + 80ms)
  expect allowance.bytes_after(100ms) == 800
}
