import ./fixtures { start }

test "the time to the next drop is scaled to a new interval, even if it's overdue" {
  (due_in, interval, scaled): (Duration, Interval, Duration) =
    each((80ms, 50ms, 40ms), (80ms, 1s, 800ms), (-1s, 10ms, -100ms))
  var clock = DropClock { next_drop_at: start + due_in, drops: 7 }
  clock.rescale(from: 100ms, to: interval, pivot: start)
  expect clock == DropClock { next_drop_at: start + scaled, drops: 7 }
}
