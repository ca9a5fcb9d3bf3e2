// A pair loses nothing early while it keeps within its reserved rate, and does once it goes beyond.
import ../packet { Cost }
import ../reservations { Reservation }
import ../trials { Trial }
import ./drawn { FewDownloads, FullPackets, Kbit, PercentSpare, StandingQueue }

type PercentOfLine = Int where 10 <= it <= 75

// Reserves this much of the line for our pair, and returns the rate.
fn Trial.reserve(edit self, percent: PercentOfLine) -> Int {
  kbit = @bottleneck.line.speed * percent / 100
  expect @bottleneck.reserve(Reservation { name: "ours", kbit }, @now) is none
  kbit
}

// Sends bunches of packets at this rate.
fn Trial.talk(edit self, bunches: Int, packets: Int, cost: Cost, kbit: Int) {
  for _ in 0..bunches {
    for _ in 0..packets { @send(cost) }
    @wait((packets * cost * 8000).ceil_div(kbit) * 1us)
  }
}

// The allowance starts empty, so the pair may already have a queue when its burst comes.
test "a pair that keeps within its reserved rate loses nothing to one burst, whenever that comes" (
  kbit: Kbit,
  percent: PercentOfLine,
  spare: PercentSpare,
  downloads: FewDownloads,
  cost: Cost,
  is_bunched: Bool,
  sent_before: u8,
  burst: FullPackets,
  is_spread: Bool,
) {
  var trial = Trial(kbit)
  trial.start_downloads(downloads)
  pace = (trial.reserve(percent) * (100 - spare)).ceil_div(100)
  packets = if is_bunched { 3000 / cost } else { 1 }
  trial.talk(sent_before, packets, cost, pace)
  for _ in 0..burst {
    trial.send(1500)
    if is_spread { trial.wait(100ms / burst) }
  }

  trial.talk(burst * 3000 / (packets * cost), packets, cost, pace)
  while trial.flow().held > 0 { trial.wait(100ms) }
  expect trial.flow().counts.delivered == trial.flow().counts.received
}

test "a reserved pair that keeps its queue standing, beyond its rate, is still dropped from" (
  kbit: Kbit,
  percent: PercentOfLine,
  downloads: FewDownloads,
  packets: StandingQueue,
) {
  var trial = Trial(kbit)
  trial.start_downloads(downloads)
  _ = trial.reserve(percent)

  // Only its turns are beyond its rate, and it has one in every 24 packets or less. It may be a
  // full allowance ahead both before and after a burst, and each of those is 25 turns at most.
  for _ in 0..1400 { _ = trial.stand(packets) }
  expect trial.flow().counts.dropped_early > 0
}
