import ./fixtures { start }

fn Reservations.ask(edit self, name: Str, kbit: Rate, after: Duration = 0s) -> Refusal? {
  @reserve(Reservation { name, kbit }, start + after)
}

test "three quarters of the line can be reserved, rounded down" {
  (speed, most): (Speed, Rate) = each((1, 0), (2, 1), (510, 382), (1_000_000, 750_000))
  var reservations = Reservations(speed)
  expect reservations.ask("a", most + 1) == :only_free(most) and reservations.free_kbit() == most
  expect reservations.ask("a", most) is none and reservations.free_kbit() == 0
}

test "a name's own rate is free for it to have again" {
  var reservations = Reservations(400)
  expect reservations.ask("b", 100) is none and reservations.ask("a", 150) is none
  expect reservations.ask("a", 201) == :only_free(200) and reservations.kbit_of("a") == 150
  expect reservations.ask("a", 200) is none
  expect reservations.list()
    == [Reservation { name: "a", kbit: 200 }, Reservation { name: "b", kbit: 100 }]
}

test "ending one of a hundred reservations makes room for another name" {
  var reservations = Reservations(512)
  for number in 0..100 { expect reservations.ask("booth{number}", 1) is none }
  expect reservations.ask("extra", 1) == :too_many
  expect reservations.ask("booth7", 0) is none and reservations.ask("extra", 1) is none
}

test "an allowance outlasts a change of rate, but not the end of its reservation" {
  (between, bytes): (Rate, Int) = each((40, 1000), (0, 0))
  var reservations = Reservations(512)
  expect reservations.ask("a", 80) is none
  for kbit in [between, 80] { expect reservations.ask("a", kbit, after: 100ms) is none }
  expect reservations.allowances["a"].millibits_at(start + 100ms) == bytes * 8000
}

test "the line can be slowed until the reservations are three quarters of it" {
  (kbit, least): (Rate, Speed) = each((1, 2), (170, 227), (300, 400), (750_000, 1_000_000))
  var reservations = Reservations(1_000_000)
  expect reservations.ask("a", kbit) is none
  expect reservations.set_line_speed(Speed(least - 1)) == :too_slow(least)
  expect reservations.free_kbit() == 750_000 - kbit
  expect reservations.set_line_speed(least) is none
  expect reservations.free_kbit() == 0 and reservations.kbit_of("a") == kbit
}
