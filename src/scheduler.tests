import sim
import ./fixtures { packet_costing, start }
import ./packet { Cost }
import ./tuning { tuning_for }

fn scheduler_of(names: [Str], memory: Memory = 1 << 20) -> Scheduler {
  var scheduler = Scheduler(1000, memory, tuning_for(1000, 100ms))
  for name in names { scheduler.open(name) }
  scheduler
}

fn Scheduler.add_many(edit self, name: Str, count: Int, cost: Cost) {
  for _ in 0..count { @add(name, packet_costing(cost)) }
}

// Sends some packets, and joins their flows' names.
fn Scheduler.serve(edit self, count: Int) -> Text {
  var order = ""
  for _ in 0..count {
    order.add(if @step(start) is :sent(departure) { departure.name } else { "-" })
  }

  order
}

test "heavy flows get equal bytes, whatever the size of their packets" {
  var scheduler = scheduler_of(["a", "b"])
  scheduler.add_many("a", 100, cost: 1000)
  scheduler.add_many("b", 400, cost: 250)
  order = scheduler.serve(150)
  expect order.count("a") == 30 and order.count("b") == 120
}

test "a light flow goes next, wherever in a round its packet arrives" {
  var scheduler = scheduler_of(["a", "b", "c", "v"])
  for name in ["a", "b", "c"] { scheduler.add_many(name, 50, cost: 1500) }
  for _ in 0..30 {
    expect scheduler.serve(1) != "v"
    scheduler.add_many("v", 1, cost: 200)
    expect scheduler.serve(1) == "v"
  }
}

test "a flow whose queue empties after every packet gets no more than a steady one" {
  var scheduler = scheduler_of(["p", "s"]), order = ""
  cost = each(100, 750, 1400, 1500)
  scheduler.add_many("s", 200, cost)
  for _ in 0..200 {
    if scheduler.flows["p"].waiting.is_empty() { scheduler.add_many("p", 1, cost) }
    order.add(scheduler.serve(1))
    expect (order.count("p") - order.count("s")) * cost <= 1500
  }
}

test "a flow that pauses until the next round is still heavy" {
  var scheduler = scheduler_of(["p", "a", "b", "v"])
  for name in ["a", "b"] { scheduler.add_many(name, 9, cost: 1000) }
  scheduler.add_many("p", 1, cost: 1500)
  expect scheduler.serve(4) == "abpa"
  scheduler.add_many("p", 1, cost: 1500)
  scheduler.add_many("v", 1, cost: 200)
  expect scheduler.serve(2) == "vb"
}

test "a quiet flow can't save up its turns for large packets" {
  var scheduler = scheduler_of(["q", "s"])
  scheduler.add_many("s", 30, cost: 1500)
  expect scheduler.serve(20) == "s".repeat(20)
  scheduler.add_many("q", 10, cost: 1500)
  expect scheduler.serve(11).count("q") == 6
}

test "a quiet flow saves up less than one turn, which it can spend on small packets" {
  (cost, first_turn) = each((400, 2800), (401, 1203))
  var scheduler = scheduler_of(["q"])
  for _ in 0..9 { scheduler.end_idle_round() }
  scheduler.open("s")
  scheduler.add_many("s", 1, cost: 28)
  scheduler.add_many("q", 10, cost)
  expect scheduler.serve(10).find('s') == first_turn / cost
}

// Sends packets from "v" alone, each with a round to itself.
fn Scheduler.talk(edit self, costs: [Cost]) {
  for cost in costs {
    @end_idle_round()
    @add_many("v", 1, cost)
    expect @serve(1) == "v"
  }
}

test "a flow goes ahead of a lighter one once it has sent 3,000 bytes in small packets" {
  (latest, next, order): (List<Cost>, Cost, Str) =
    each(([200], 400, "vd"), ([199], 400, "dv"), ([200], 401, "dv"), ([401, 200], 400, "dv"))
  var scheduler = scheduler_of(["d", "v"])
  scheduler.talk(List.filled(7, Cost(400)) + latest)
  scheduler.add_many("v", 1, next)
  scheduler.add_many("d", 1, cost: 100)
  expect scheduler.serve(2) == order
}

test "a call that runs out of credit is no longer one, and no pause makes it one again" {
  var scheduler = scheduler_of(["d", "v"])
  scheduler.talk(List.filled(8, Cost(400)))
  scheduler.add_many("v", 8, cost: 400)
  _ = scheduler.serve(8)
  for _ in 0..each(0, 1, 9) { scheduler.end_idle_round() }
  scheduler.add_many("v", 1, cost: 200)
  scheduler.add_many("d", 1, cost: 100)
  expect scheduler.serve(2) == "dv"
}

test "leaving and joining again earns no extra turns" {
  var scheduler = scheduler_of(["r", "s"]), order = ""
  scheduler.add_many("s", 50, cost: 1500)
  for _ in 0..50 {
    if scheduler.flows["r"].waiting.is_empty() {
      _ = scheduler.close("r")
      scheduler.open("r")
      scheduler.add_many("r", 1, cost: 1500)
    }

    order.add(scheduler.serve(1))
    expect order.count("r") <= order.count("s") + 1
  }
}

test "a closed flow's waiting packets are counted as dropped" {
  var scheduler = scheduler_of(["a"])
  scheduler.add_many("a", 5, cost: 100)
  expect scheduler.serve(2) == "aa"
  expect scheduler.close("a") == Counts { received: 5, delivered: 2, undeliverable: 3 }
  expect scheduler.serve(1) == "-"
}

test "memory can be filled to the last byte" {
  var scheduler = scheduler_of(["a"], memory: 3000)
  scheduler.add_many("a", 3, cost: 1000)
  expect scheduler.held == 3000 and scheduler.flows["a"].counts == Counts { received: 3 }
  scheduler.add_many("a", 1, cost: 28)
  expect scheduler.held == 2028 and scheduler.flows["a"].counts.dropped_for_room == 1
}

test "when memory is full, the download makes room for the call" {
  var scheduler = scheduler_of(["v", "d"], memory: 15_000)
  scheduler.add_many("d", 10, cost: 1500)
  scheduler.add_many("v", 8, cost: 200)
  expect scheduler.flows["d"].counts.dropped_for_room == 2
  scheduler.add_many("d", 100, cost: 1500)
  expect scheduler.flows["v"].waiting.size == 8 and scheduler.flows["d"].waiting.size == 8
}

test "the download still makes the room when idle pairs shrink an equal share to nothing" {
  var scheduler = scheduler_of(["v", "d"], memory: 15_000)
  for number in 0..1000 { scheduler.open("idle-{number}") }
  scheduler.add_many("d", 10, cost: 1500)
  scheduler.add_many("v", 8, cost: 200)
  expect scheduler.flows["v"].waiting.size == 8 and scheduler.flows["d"].waiting.size == 8
}

test "the line's time is shared among the flows that have an excess, at the speed that it had" {
  var scheduler = scheduler_of(["a", "b", "idle", "new"])
  scheduler.add_many("a", 10, cost: 1500)
  scheduler.add_many("b", 1, cost: 1500)
  expect scheduler.set_speed(4000, tuning_for(4000, 100ms), start + 8ms, free_at: start) is none
  scheduler.add("new", packet_costing(100, start + 10ms))
  expect scheduler.flows.values().map(flow => flow.excess.bytes) == [11_000, 500, 0, 100]
}

test "time that's still to be shared is rounded down to whole microseconds of a new speed" {
  // At 1,000 kbit/s a byte takes 8 µs, and at the new speed a microsecond carries 125.
  (time, carried) = each((12999us, 1500), (13ms, 1625))
  var scheduler = scheduler_of(["a", "new"])
  scheduler.add_many("a", 2, cost: 1500)
  now = start + time
  expect scheduler.set_speed(1_000_000, tuning_for(1_000_000, 100ms), now, free_at: start) is none
  scheduler.add("new", packet_costing(100, now))
  expect scheduler.flows["a"].excess.bytes == 3000 - carried
}

test "what an allowance has paid for doesn't count against its flow when memory overflows" {
  var scheduler = scheduler_of(["r", "d"], memory: 1500)
  scheduler.allow("r", 3000)
  for _ in 0..2 {
    scheduler.add_many("r", 1, cost: 1000)
    expect scheduler.serve(1) == "r"
  }

  scheduler.add_many("r", 1, cost: 1000)
  scheduler.add_many("d", 1, cost: 1001)
  expect scheduler.serve(2) == "r-"
}

test "a large packet can push out many small ones" {
  var scheduler = scheduler_of(["small", "large"], memory: 5000)
  scheduler.add_many("small", 100, cost: 50)
  scheduler.add_many("large", 1, cost: 1500)
  expect scheduler.flows["small"].counts.dropped_for_room == 30 and scheduler.held == 5000
}

test "a queue gives back its spare memory once it has drained" {
  var scheduler = scheduler_of(["a"])
  scheduler.add_many("a", 1000, cost: 28)
  _ = scheduler.serve(1000)
  with_spare_memory = sim.bytes_allocated(() => scheduler.add_many("a", 1000, cost: 28))
  _ = scheduler.serve(1000)
  scheduler.release_spare_memory()
  expect sim.bytes_allocated(() => scheduler.add_many("a", 1000, cost: 28)) > with_spare_memory
}

// Gives the name an allowance that holds this many bytes at `start`.
fn Scheduler.allow(edit self, name: Str, bytes: Int) {
  expect @reserve(Reservation { name, kbit: 8 }, start - bytes * 1ms) is none
}

test "a packet goes ahead of a lighter one only if its allowance covers its headers too" {
  (bytes, order) = each((1000, "rv"), (999, "vr"))
  var scheduler = scheduler_of(["v", "r"])
  scheduler.add_many("v", 1, cost: 100)
  scheduler.add_many("r", 1, cost: 1000)
  scheduler.allow("r", bytes)
  expect scheduler.serve(2) == order
}

test "covered packets go in the order that they arrived, with ties by name" {
  var scheduler = scheduler_of(["b", "c", "a", "z"])
  for name in ["b", "c", "a", "z"] {
    scheduler.allow(name, 3000)
    scheduler.add(name, packet_costing(500, if name == "z" { start - 1us } else { start }))
  }

  expect scheduler.serve(4) == "zabc"
}

test "what an allowance pays for leaves the turns as they would have been" {
  var scheduler = scheduler_of(["r", "d"])
  for name in ["r", "d"] { scheduler.add_many(name, 20, cost: 700) }
  _ = scheduler.serve(each(0..5))
  var unreserved = copy scheduler
  scheduler.allow("r", 3000)
  expect scheduler.serve(24) == "rrrr" + unreserved.serve(20)
  expect scheduler.flows["r"].counts.reserved_sent == 4
}

test "a standing queue loses the same packets whether or not its allowance covers them all" {
  var unreserved = scheduler_of(["a"])
  var reserved = copy unreserved
  expect reserved.reserve(Reservation { name: "a", kbit: 750 }, start - 1s) is none
  for tick in 0..200 {
    now = start + tick * 20ms
    for _ in 0..2 {
      reserved.add("a", packet_costing(1500, now))
      unreserved.add("a", packet_costing(1500, now))
    }

    expect (reserved.step(now) is :dropped) == (unreserved.step(now) is :dropped)
  }

  counts = reserved.flows["a"].counts
  expect counts.dropped_early > 10 and counts.reserved_sent == counts.delivered
}
