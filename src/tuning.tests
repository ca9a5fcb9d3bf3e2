test "a slower line is given more time" {
  expect tuning_for(100_000, 100ms) == Tuning { target: 5ms, interval: 100240us }
  expect tuning_for(120, 100ms) == Tuning { target: 150ms, interval: 300ms }
  expect tuning_for(1, 10s) == Tuning { target: 18s, interval: 34s }
}
