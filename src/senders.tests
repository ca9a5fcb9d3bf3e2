// Who waits and who loses packets, for drawn senders on drawn lines. These say what a caller would
// notice, and use none of the scheduler's own terms.
import ./bottleneck { Bottleneck }
import ./fixtures { start }
import ./flow { Flow }
import ./pairs { Seat }

type Kbit = Int where 32 <= it <= 4000
type SmallCost = Int where 60 <= it <= 300
type FullPackets = Int where 5 <= it <= 300

// The pair "ours", beside downloads that are always backed up.
type Trial { bottleneck: Bottleneck, downloads: List<Text> = [], now: MonotonicTime = start }

fn Trial.new(kbit: Kbit) -> Trial {
  var bottleneck = Bottleneck(kbit, memory: 1 << 24, round_trip: 100ms)
  bottleneck.open("ours")
  Trial { bottleneck }
}

fn Trial.flow(self, name: Str = "ours") -> read Flow { @bottleneck.scheduler.flows[name] }

fn Trial.time_for(self, bytes: Int) -> Duration {
  (bytes * 8000).ceil_div(@bottleneck.line.speed) * 1us
}

fn Trial.send(edit self, cost: Int, name: Str = "ours") {
  @bottleneck.arrive(Seat { name, side: :first }, List.filled(cost - 28, u8(0)), @now)
}

fn Trial.start_downloads(edit self, count: Int) {
  @downloads = List.filled_by(count, number => "download-{number}")
  for name in @downloads { @bottleneck.open(name) }
  for name in copy @downloads {
    for _ in 0..2 { @send(1500, name) }
  }
}

fn Trial.wait(edit self, time: Duration) {
  ends_at = @now + time
  while @bottleneck.next_departure_at() is some(due) and due <= ends_at {
    @now = max(@now, due)
    departure = @bottleneck.depart(@now) else panic("a packet was due")
    if departure.name != "ours" { @send(1500, departure.name) }
  }

  @now = ends_at
}

type FewDownloads = Int where 0 <= it <= 5
type PercentOfShare = Int where 1 <= it <= 50

test "after one burst, a pair that stays within half its share loses nothing" (
  kbit: Kbit,
  downloads: FewDownloads,
  burst: FullPackets,
  cost: SmallCost,
  percent: PercentOfShare,
) {
  var trial = Trial(kbit)
  trial.start_downloads(downloads)
  for _ in 0..burst { trial.send(1500) }
  for _ in 0..burst * 1500 * percent / 25 / cost {
    trial.wait(trial.time_for(cost) * (downloads + 1) * 100 / percent)
    trial.send(cost)
  }

  while trial.flow().held > 0 { trial.wait(100ms) }
  expect trial.flow().counts.delivered == trial.flow().counts.received
}

test "after one burst, a pair that keeps its queue standing is soon dropped from" (
  kbit: Kbit,
  downloads: FewDownloads,
  burst: FullPackets,
) {
  var trial = Trial(kbit)
  trial.start_downloads(downloads)
  round = trial.time_for(1500) * (downloads + 1)

  // That's two round trips, and a few packets, after the burst has left.
  while trial.now - start < round * (burst + 8) + 210ms {
    while trial.flow().waiting.size < burst { trial.send(1500) }
    trial.wait(round)
  }

  expect trial.flow().counts.dropped_early > 0
}
