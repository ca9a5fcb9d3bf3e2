// Sets who goes next against a plain ledger of allowances, which is topped up as time passes.
import ./bottleneck { Bottleneck }
import ./fixtures { start }
import ./packet { Cost, Packet }
import ./pairs { Seat }
import ./reservations { Reservation }

type Name = c | a | b
type Kbit = Int where 0 <= it <= 700
type LineKbit = Int where 1 <= it <= 1600

type Step =
  | reserve(Name, Kbit)
  | speed(LineKbit)
  | stream(Name, Cost, count: u8)
  | chorus(Cost, count: u8)  // Every pair sends at the same instants.
  | pause(micros: u16)
  | rest
  | rejoin(Name)

type Steps = List<Step> where it.size <= 16

data Account { kbit: Int = 0, millibits: Int = 0, packets_paid: Int = 0 }

fn Account.grow(edit self, time: Duration) {
  @millibits = min(@millibits + @kbit * time.micros(), max(3000 * 8, @kbit * 100) * 1000)
}

fn Account.covers(self, packet: Packet) -> Bool { @millibits / 8000 >= packet.datagram.size + 28 }

type Trial {
  bottleneck: Bottleneck,
  unreserved: Bottleneck,  // gets the same packets, and no reservations
  accounts: Map<Text, Account> = Map(),
  line_kbit: LineKbit = 800,
  all_packets_paid: Int = 0,
  now: MonotonicTime = start,
}

fn Trial.new() -> Trial {
  var bottleneck = Bottleneck(800, memory: 30_000, round_trip: 20ms)
  for name in Name.all { bottleneck.open(name.name) }
  var trial = Trial { bottleneck, unreserved: bottleneck }
  for name in Name.all { trial.accounts[name.name] = Account {} }
  trial
}

fn Trial.reserved_kbit(self) -> Int { @accounts.values().sum(account => account.kbit) }

fn Trial.set_speed(edit self, kbit: LineKbit) {
  refusal = @bottleneck.set_speed(kbit, @now)
  expect (refusal is none) == (@reserved_kbit() <= kbit * 3 / 4)
  if refusal is not none { return }
  expect @unreserved.set_speed(kbit, @now) is none
  @line_kbit = kbit
}

fn Trial.reserve(edit self, name: Str, kbit: Kbit) {
  free = @line_kbit * 3 / 4 - @reserved_kbit() + @accounts[name].kbit
  refusal = @bottleneck.reserve(Reservation { name, kbit }, @now)
  if kbit > free {
    expect refusal == :only_free(free)
    return
  }

  expect refusal is none
  edit account = @accounts[name]
  account.kbit = kbit
  if kbit == 0 { account.millibits = 0 } else { account.grow(0s) }
}

fn Trial.move_clock(edit self, to: MonotonicTime) {
  for _, edit account in @accounts { account.grow(to - @now) }
  @now = to
}

fn Trial.send_one(edit self) {
  sent = @bottleneck.depart(@now) else panic("a packet was due")
  is_covered = @accounts[sent.name].covers(sent.packet)
  for name, flow in @bottleneck.scheduler.flows {
    if name != sent.name and flow.waiting.first() is some(next) and @accounts[name].covers(next) {
      expect is_covered and sent.packet.arrived_at <= next.arrived_at
      expect sent.packet.arrived_at < next.arrived_at or sent.name < name
    }
  }

  if not is_covered { return }
  @accounts[sent.name].millibits -= (sent.packet.datagram.size + 28) * 8000
  @accounts[sent.name].packets_paid += 1
  @all_packets_paid += 1
}

fn Trial.pause(edit self, time: Duration) {
  ends_at = @now + time
  while @bottleneck.next_departure_at() is some(due) and due <= ends_at {
    @move_clock(max(@now, due))
    @send_one()
  }

  @move_clock(ends_at)
}

fn Trial.stream(edit self, names: [Name], cost: Cost, count: Int) {
  for _ in 0..count {
    for name in names {
      seat = Seat { name: name.name, side: :first }
      @bottleneck.arrive(seat, List.filled(cost - 28, u8(0)), @now)
      @unreserved.arrive(seat, List.filled(cost - 28, u8(0)), @now)
    }

    @pause(5ms)
  }
}

fn Trial.play(edit self, step: Step) {
  match step {
    :reserve(name, kbit) => @reserve(name.name, kbit)
    :speed(kbit) => @set_speed(kbit)
    :stream(name, cost, count) => @stream([name], cost, count)
    :chorus(cost, count) => @stream(Name.all, cost, count)
    :pause(micros) => @pause(Int(micros) * 1us)
    :rest => @pause(30s)
    :rejoin(name) => {
      @bottleneck.close(name.name)
      @bottleneck.open(name.name)
      @accounts[name.name].packets_paid = 0
    }
  }

  total = Account { kbit: @reserved_kbit(), packets_paid: @all_packets_paid }
  for row in @bottleneck.report_rows() {
    account = @accounts.get(row.name) else total
    expect row.reserved_kbit == account.kbit and row.counts.reserved_sent == account.packets_paid
  }

  expect @bottleneck.all_delays.plain == @unreserved.all_delays.plain
}

test "packets go ahead just when a plain ledger covers them" (first: Kbit, steps: Steps) {
  var trial = Trial()
  for name in ["a", "b"] { trial.reserve(name, first / 3) }
  for step in steps { trial.play(step) }
}

test "the ledger holds through drops, changes of rate or speed, and joining again" {
  var trial = Trial()
  steps: Steps = [
    :reserve(:c, 500),
    :reserve(:a, 101),
    :reserve(:a, 100),
    :rest,
    :chorus(1500, 100),
    :rejoin(:c),
    :chorus(205, 200),
    :rest,
    :reserve(:c, 7),
    :reserve(:a, 0),
    :reserve(:a, 300),
    :chorus(900, 200),
    :speed(409),
    :speed(410),
    :chorus(900, 200),
  ]

  for step in steps { trial.play(step) }
  counts = trial.bottleneck.scheduler.flows["a"].counts
  expect counts.dropped_early > 0 and counts.dropped_for_room > 0
  expect 0 < counts.reserved_sent < counts.delivered
}
