import ./fixtures { start }
import ./line { catch_up }

test "a packet waits for all that came before it, and is dropped if they fill the memory" {
  var queue = PlainQueue(speed: 8, memory: 2000)
  expect queue.arrive(1000, start) == 0s
  expect queue.arrive(1500, start) == 1s - catch_up
  expect queue.arrive(500, start + 400ms) == 2100ms - catch_up
  expect queue.arrive(28, start + 900ms) is none
  expect queue.arrive(1500, start + 1s) == 2s - catch_up
  expect queue.arrive(100, start + 1m) == 0s
}

test "a new speed is for the packets that arrive afterwards" {
  var queue = PlainQueue(speed: 8, memory: 9000)
  for _ in 0..2 { _ = queue.arrive(1000, start) }
  queue.set_speed(80)
  expect queue.arrive(1000, start) == 2s - catch_up
  expect queue.arrive(1000, start) == 2100ms - catch_up
}
