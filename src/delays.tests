// Sets the report's delays against a list of every packet's wait, here and in a plain queue.
import ./packet { Cost }
import ./trials { Trial }

const memory = 15_000

type Name = a | b
type Kbit = Int where 1 <= it <= 4000
type Step = stream(Name, Cost, count: u8) | pause(ms: u16) | rejoin(Name) | speed(Kbit)
type Steps = List<Step> where it.size <= 12

// A plain wait is none if the plain queue had no room.
data History { actual: List<Duration> = [], plain: List<Duration?> = [] }

data Place { cost: Int, leaves_at: MonotonicTime, crossed_at: MonotonicTime }

type Model {
  trial: Trial,
  kbit: Kbit,
  histories: Map<Text, History> = Map(),  // for each row of the report
  places: List<Place> = [],               // all that the plain queue ever took
}

fn Model.new() -> Model {
  names = Name.all.map(name => name.name)
  var model = Model { trial: Trial(800, names, memory, round_trip: 20ms), kbit: 800 }
  for row in names + ["(all)"] { model.histories[row] = History {} }
  model
}

fn Model.plain_wait(edit self, cost: Int) -> Duration? {
  held = @places.sum(place => if place.leaves_at > @trial.now { place.cost } else { 0 })
  if held + cost > memory { return none }
  begins_at = max(@places.last()?.crossed_at else MonotonicTime.distant_past(), @trial.now - 2ms)
  crossed_at = begins_at + (cost * 8000).ceil_div(@kbit) * 1us
  @places.push(Place { cost, leaves_at: begins_at, crossed_at })
  max(begins_at - @trial.now, 0s)
}

fn Model.offer(edit self, name: Str, cost: Int) {
  @trial.send(cost, name)
  wait = @plain_wait(cost)
  for row in [name, "(all)"] { @histories[row].plain.push(wait) }
}

fn Model.pause(edit self, time: Duration) {
  ends_at = @trial.now + time
  while @trial.depart_by(ends_at) is some(departure) {
    for row in [departure.name, "(all)"] {
      @histories[row].actual.push(@trial.now - departure.packet.arrived_at)
    }
  }
}

fn summary_of(waits: [Duration]) -> Waits {
  Waits {
    count: waits.size,
    total_seconds: waits.sum(wait => wait.float_seconds()),
    worst: waits.max() else 0s,
  }
}

fn expect_true_delays(steps: [Step]) {
  var model = Model()
  for step in steps {
    match step {
      :stream(name, cost, count) => for _ in 0..count {
        model.offer(name.name, cost)
        model.pause(5ms)
      }
      :pause(ms) => model.pause(Int(ms) * 1ms)
      :speed(kbit) => {
        model.trial.set_speed(kbit)
        model.kbit = kbit
      }
      :rejoin(name) => {
        model.trial.rejoin(name.name)
        model.histories[name.name] = History {}
      }
    }

    for row in model.trial.bottleneck.report_rows() {
      history = model.histories[row.name]
      expect row.delays.actual == summary_of(history.actual)
      expect row.delays.plain == summary_of(history.plain.filter_map(wait => wait))
      expect row.delays.plain_dropped == history.plain.count(wait => wait is none)
    }
  }
}

test "each row's delays are those of its own packets" (steps: Steps) { expect_true_delays(steps) }

test "the delays stay true through drops, and a pair that ends while it's backed up" {
  flood = Step.stream(:a, 1500, 100)
  expect_true_delays([
    flood,
    :stream(:b, 200, 20),
    :rejoin(:a),
    flood,
    :pause(999),
    :stream(:a, 28, 1),
  ])
}

test "the delays stay true when the speed changes while both queues are full" {
  flood = Step.stream(:a, 1500, 100)
  expect_true_delays([flood, :speed(77), flood, :speed(4000), flood, :pause(9999)])
}
