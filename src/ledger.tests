// Sets who goes next against a plain ledger of allowances, which is topped up as time passes.
import ./packet { Cost, Packet }
import ./reservations { Reservation }
import ./scheduler { Departure }
import ./trials { Trial }

type Name = c | a | b
type Kbit = Int where 0 <= it <= 700
type LineKbit = Int where 1 <= it <= 1600

type Step =
  | reserve(Name, Kbit)
  | speed(LineKbit)
  | stream(Name, Cost, count: u8)
  | chorus(Cost, count: u8)  // Every pair sends at the same instants.
  | pause(micros: u16)
  | rest
  | rejoin(Name)

type Steps = List<Step> where it.size <= 16

data Account { kbit: Int = 0, millibits: Int = 0, packets_paid: Int = 0 }

fn Account.grow(edit self, time: Duration) {
  @millibits = min(@millibits + @kbit * time.micros(), max(3000 * 8, @kbit * 100) * 1000)
}

fn Account.covers(self, packet: Packet) -> Bool { @millibits / 8000 >= packet.datagram.size + 28 }

type Ledger {
  trial: Trial,
  unreserved: Trial,  // gets the same packets, and no reservations
  accounts: Map<Text, Account>,
  line_kbit: LineKbit = 800,
  all_packets_paid: Int = 0,
}

fn Ledger.new() -> Ledger {
  names = Name.all.map(name => name.name)
  trial = Trial(800, names, memory: 30_000, round_trip: 20ms)
  Ledger { trial, unreserved: trial, accounts: Map.of(names, name => (copy name, Account {})) }
}

fn Ledger.reserved_kbit(self) -> Int { @accounts.values().sum(account => account.kbit) }

fn Ledger.set_speed(edit self, kbit: LineKbit) {
  refusal = @trial.bottleneck.set_speed(kbit, @trial.now)
  expect (refusal is none) == (@reserved_kbit() <= kbit * 3 / 4)
  if refusal is not none { return }
  @unreserved.set_speed(kbit)
  @line_kbit = kbit
}

fn Ledger.reserve(edit self, name: Str, kbit: Kbit) {
  free = @line_kbit * 3 / 4 - @reserved_kbit() + @accounts[name].kbit
  refusal = @trial.bottleneck.reserve(Reservation { name, kbit }, @trial.now)
  if kbit > free {
    expect refusal == :only_free(free)
    return
  }

  expect refusal is none
  edit account = @accounts[name]
  account.kbit = kbit
  if kbit == 0 { account.millibits = 0 } else { account.grow(0s) }
}

fn Ledger.grow(edit self, time: Duration) {
  for _, edit account in @accounts { account.grow(time) }
}

fn Ledger.record(edit self, sent: Departure) {
  is_covered = @accounts[sent.name].covers(sent.packet)
  for name, flow in @trial.bottleneck.scheduler.flows {
    if name != sent.name and flow.waiting.first() is some(next) and @accounts[name].covers(next) {
      expect is_covered and sent.packet.arrived_at <= next.arrived_at
      expect sent.packet.arrived_at < next.arrived_at or sent.name < name
    }
  }

  if not is_covered { return }
  @accounts[sent.name].millibits -= (sent.packet.datagram.size + 28) * 8000
  @accounts[sent.name].packets_paid += 1
  @all_packets_paid += 1
}

fn Ledger.pause(edit self, time: Duration) {
  ends_at = @trial.now + time
  loop {
    before = @trial.now
    sent = @trial.depart_by(ends_at)
    @grow(@trial.now - before)
    @record(sent else break)
  }

  // Only its plain queue is compared, so nothing has to leave it.
  @unreserved.now = ends_at
}

fn Ledger.stream(edit self, names: [Name], cost: Cost, count: Int) {
  for _ in 0..count {
    for name in names {
      @trial.send(cost, name.name)
      @unreserved.send(cost, name.name)
    }

    @pause(5ms)
  }
}

fn Ledger.play(edit self, step: Step) {
  match step {
    :reserve(name, kbit) => @reserve(name.name, kbit)
    :speed(kbit) => @set_speed(kbit)
    :stream(name, cost, count) => @stream([name], cost, count)
    :chorus(cost, count) => @stream(Name.all, cost, count)
    :pause(micros) => @pause(Int(micros) * 1us)
    :rest => @pause(30s)
    :rejoin(name) => {
      @trial.rejoin(name.name)
      @accounts[name.name].packets_paid = 0
    }
  }

  total = Account { kbit: @reserved_kbit(), packets_paid: @all_packets_paid }
  for row in @trial.bottleneck.report_rows() {
    account = @accounts.get(row.name) else total
    expect row.reserved_kbit == account.kbit and row.counts.reserved_sent == account.packets_paid
  }

  expect @trial.bottleneck.all_delays.plain == @unreserved.bottleneck.all_delays.plain
}

test "packets go ahead just when a plain ledger covers them" (first: Kbit, steps: Steps) {
  var ledger = Ledger()
  for name in ["a", "b"] { ledger.reserve(name, first / 3) }
  for step in steps { ledger.play(step) }
}

test "the ledger holds through drops, changes of rate or speed, and joining again" {
  var ledger = Ledger()
  steps: Steps = [
    :reserve(:c, 500),
    :reserve(:a, 101),
    :reserve(:a, 100),
    :rest,
    :chorus(1500, 100),
    :rejoin(:c),
    :chorus(205, 200),
    :rest,
    :reserve(:c, 7),
    :reserve(:a, 0),
    :reserve(:a, 300),
    :chorus(900, 200),
    :speed(409),
    :speed(410),
    :chorus(900, 200),
  ]

  for step in steps { ledger.play(step) }
  counts = ledger.trial.flow("a").counts
  expect counts.dropped_early > 0 and counts.dropped_for_room > 0
  expect 0 < counts.reserved_sent < counts.delivered
}
