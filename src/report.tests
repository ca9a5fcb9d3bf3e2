import ./bottleneck { Bottleneck }
import ./counts { Counts }
import ./delays { Delays }
import ./fixtures { start }
import ./pairs { Seat }
import ./reservations { Reservation }

fn words_of(table_text: Str) -> List<Text> {
  table_text.lines().map(line => line.words().list().join(" "))
}

test "each figure is under its own heading" {
  counts = Counts {
    received: 15,
    delivered: 5,
    dropped_early: 3,
    dropped_for_room: 2,
    undeliverable: 1,
    reserved_sent: 6,
  }

  actual = Waits { count: 5, total_seconds: 0.03, worst: 7ms }
  plain = Waits { count: 4, total_seconds: 32, worst: 9s }
  row = Row {
    name: "call",
    counts,
    waiting: 4,
    delays: Delays { actual, plain, plain_dropped: 10 },
    reserved_kbit: 170,
  }

  expect words_of(format([row])) == [
    "pair received delivered waiting early no-room failed mean-ms worst-ms plain-mean-ms "
      + "plain-worst-ms plain-dropped reserved-kbit reserved-sent",
    "call 15 5 4 3 2 1 6.0 7.0 8000.0 9000.0 10 170 6",
  ]
}

test "the total still counts the pairs that have ended" {
  var bottleneck = Bottleneck(8, memory: 9000, round_trip: 100ms)
  for name in ["gone", "b", "a"] { bottleneck.open(name) }
  for name in ["gone", "gone", "b"] {
    bottleneck.arrive(Seat { name, side: :first }, List.filled(74, u8(0)), start)
    _ = bottleneck.depart(start)
  }

  bottleneck.close("gone")
  expect words_of(format(bottleneck.report_rows()))[1..] == [
    "a 0 0 0 0 0 0 - - - - 0 0 0",
    "b 1 0 1 0 0 0 - - 202.0 202.0 0 0 0",
    "(all) 3 1 1 0 0 1 0.0 0.0 100.7 202.0 0 0 0",
  ]
}

test "the next pair with a name starts with no counts and no delays" {
  var bottleneck = Bottleneck(8, memory: 1500, round_trip: 100ms)
  bottleneck.open("call")
  for _ in 0..3 {
    bottleneck.arrive(Seat { name: "call", side: :first }, List.filled(972, u8(0)), start)
    _ = bottleneck.depart(start)
  }

  figures = "0.0 0.0 499.0 998.0 1 0 0"
  expect words_of(format(bottleneck.report_rows()))[1] == "call 3 1 1 0 1 0 {figures}"
  bottleneck.close("call")
  bottleneck.open("call")
  expect words_of(format(bottleneck.report_rows()))[1..]
    == ["call 0 0 0 0 0 0 - - - - 0 0 0", "(all) 3 1 0 0 1 1 {figures}"]
}

test "the total has every reservation, and all that was paid for, even if it was then refused" {
  var bottleneck = Bottleneck(512, memory: 9000, round_trip: 100ms)
  for (name, kbit) in [("call", 100), ("gone", 20), ("unused", 3)] {
    expect bottleneck.reserve(Reservation { name, kbit }, start - 1m) is none
  }

  for number, name in ["call", "gone", "page"] {
    bottleneck.open(name)
    bottleneck.arrive(Seat { name, side: :first }, [], start + number * 1s)
    expect bottleneck.depart(start + number * 1s)?.name == name
  }

  bottleneck.count_unsent("call")
  bottleneck.close("gone")
  expect words_of(format(bottleneck.report_rows()))[1..] == [
    "call 1 0 0 0 0 1 0.0 0.0 0.0 0.0 0 100 1",
    "page 1 1 0 0 0 0 0.0 0.0 0.0 0.0 0 0 0",
    "(all) 3 2 0 0 0 1 0.0 0.0 0.0 0.0 0 123 2",
  ]
}
