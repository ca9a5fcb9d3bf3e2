// Who waits and who loses packets, for drawn senders on drawn lines. These say what a caller would
// notice, and use none of the scheduler's own terms.
import ./fixtures { start }
import ./line { Speed }
import ./packet { Cost }
import ./reservations { Reservation }
import ./trials { Costs, Trial }

type Kbit = Int where 32 <= it <= 4000
type SmallCost = Int where 60 <= it <= 300
type FullPackets = Int where 5 <= it <= 300
type StandingQueue = Int where 20 <= it <= 100

type FewDownloads = Int where 0 <= it <= 5
type PercentOfShare = Int where 1 <= it <= 50

test "after one burst, a pair that stays within half its share loses nothing" (
  kbit: Kbit,
  downloads: FewDownloads,
  burst: FullPackets,
  cost: SmallCost,
  percent: PercentOfShare,
) {
  var trial = Trial(kbit)
  trial.start_downloads(downloads)
  trial.send(1500, count: burst)
  for _ in 0..burst * 1500 * percent / 25 / cost {
    trial.wait(trial.time_for(cost) * (downloads + 1) * 100 / percent)
    trial.send(cost)
  }

  while trial.flow().held > 0 { trial.wait(100ms) }
  expect trial.flow().counts.delivered == trial.flow().counts.received
}

test "after one burst, a pair that keeps its queue standing is soon dropped from" (
  kbit: Kbit,
  downloads: FewDownloads,
  burst: FullPackets,
) {
  var trial = Trial(kbit)
  trial.start_downloads(downloads)
  round = trial.time_for(1500) * (downloads + 1)

  // That's two round trips, and a few packets, after the burst has left.
  while trial.now - start < round * (burst + 8) + 210ms {
    while trial.flow().waiting.size < burst { trial.send(1500) }
    trial.wait(round)
  }

  expect trial.flow().counts.dropped_early > 0
}

type PercentOfLine = Int where 10 <= it <= 75
type PercentSpare = Int where 0 <= it <= 90

// Reserves this much of the line for our pair, and returns the rate.
fn Trial.reserve(edit self, percent: PercentOfLine) -> Int {
  kbit = @bottleneck.line.speed * percent / 100
  expect @bottleneck.reserve(Reservation { name: "ours", kbit }, @now) is none
  kbit
}

// Sends bunches of packets at this rate.
fn Trial.talk(edit self, bunches: Int, packets: Int, cost: Cost, kbit: Int) {
  for _ in 0..bunches {
    for _ in 0..packets { @send(cost) }
    @wait((packets * cost * 8000).ceil_div(kbit) * 1us)
  }
}

// The allowance starts empty, so the pair may already have a queue when its burst comes.
test "a pair that keeps within its reserved rate loses nothing to one burst, whenever that comes" (
  kbit: Kbit,
  percent: PercentOfLine,
  spare: PercentSpare,
  downloads: FewDownloads,
  cost: Cost,
  is_bunched: Bool,
  sent_before: u8,
  burst: FullPackets,
  is_spread: Bool,
) {
  var trial = Trial(kbit)
  trial.start_downloads(downloads)
  pace = (trial.reserve(percent) * (100 - spare)).ceil_div(100)
  packets = if is_bunched { 3000 / cost } else { 1 }
  trial.talk(sent_before, packets, cost, pace)
  for _ in 0..burst {
    trial.send(1500)
    if is_spread { trial.wait(100ms / burst) }
  }

  trial.talk(burst * 3000 / (packets * cost), packets, cost, pace)
  while trial.flow().held > 0 { trial.wait(100ms) }
  expect trial.flow().counts.delivered == trial.flow().counts.received
}

test "a reserved pair that keeps its queue standing, beyond its rate, is still dropped from" (
  kbit: Kbit,
  percent: PercentOfLine,
  downloads: FewDownloads,
  packets: StandingQueue,
) {
  var trial = Trial(kbit)
  trial.start_downloads(downloads)
  _ = trial.reserve(percent)

  // Only its turns are beyond its rate, and it has one in every 24 packets or less. It may be a
  // full allowance ahead both before and after a burst, and each of those is 25 turns at most.
  for _ in 0..1400 { _ = trial.stand(packets) }
  expect trial.flow().counts.dropped_early > 0
}

type SomeDownloads = Int where 2 <= it <= 20

test "a call within half its share waits for one packet at most, whenever downloads start" (
  kbit: Kbit,
  downloads: SomeDownloads,
  cost: SmallCost,
  percent: PercentOfShare,
  sent_alone: u8,
) {
  var trial = Trial(kbit)
  for number in 0..Int(sent_alone) + 20 {
    trial.send(cost)
    trial.wait(trial.time_for(cost) * (downloads + 1) * 100 / percent)
    if number == sent_alone { trial.start_downloads(downloads) }
  }

  trial.wait(trial.time_for(1500))
  expect trial.flow().counts.delivered == trial.flow().counts.received
  expect trial.bottleneck.delays["ours"].actual.worst <= trial.time_for(1500)
}

type VoiceCost = Int where 33 <= it <= 400
type Callers = Int where 1 <= it <= 2

// It starts after this many of the call's packets.
data Download { costs: Costs, starts_after: u8 }

type Downloads = List<Download> where 1 <= it.size <= 12

// The call sends as fast as README.md's margin allows, less what it has to spare.
fn expect_no_lag(kbit: Kbit, downloads: [Download], cost: Int, callers: Int, spare: Int) {
  var trial = Trial(kbit)
  for number in 0..downloads.size { trial.bottleneck.open("download-{number}") }
  bunch = cost * callers
  gap = trial.time_for(bunch) * (2 * downloads.size + 3) * 1500 / (3000 - bunch) * 100
    / (100 - spare)
  for number in -(3000.ceil_div(bunch))..256 + 40_000 / bunch {
    for at, download in downloads {
      if number == download.starts_after { trial.start_download("download-{at}", download.costs) }
    }

    for _ in 0..callers { trial.send(cost) }
    trial.wait(gap)
  }

  // The second caller's packet waits for the first's too.
  on_the_line = max(downloads.flat_map(download => download.costs).max() else 0, cost)
  expect trial.flow().counts.delivered + trial.flow().waiting.size == trial.flow().counts.received
  expect trial.bottleneck.delays["ours"].actual.worst
    <= trial.time_for(on_the_line) + trial.time_for(cost) * (callers - 1)
}

test "a call that's under way waits for one packet at most, whatever the downloads send, and when" (
  kbit: Kbit,
  downloads: Downloads,
  cost: VoiceCost,
  callers: Callers,
  spare: PercentSpare,
) {
  expect_no_lag(kbit, downloads, cost, callers, spare)
}

test "a call at the margin waits for one packet at most, beside downloads that send in step" {
  costs: Costs = each([100], [400], [751], [1000], [1433], [1499], [28, 1500, 1471])
  downloads = List.filled(each(1, 8), Download { costs, starts_after: 0 })
  expect_no_lag(256, downloads, cost: each(65, 400), callers: 1, spare: 0)
}

fn Trial.send_alone(edit self, costs: [Cost]) {
  @bottleneck.open("rival")
  for cost in [1500] + costs { @send(cost) }
  _ = @drain()
}

// Our pair races a rival. Returns who sent each packet.
fn Trial.race(edit self) -> List<Text> {
  for _ in 0..6 {
    for name in ["ours", "rival"] { @send(500, name) }
  }

  @drain()
}

// Our pair sends alone, and pauses while the relay wakes.
fn race_after(take trial: Trial, alone: [Cost], pause: Duration, wakes: u8) -> List<Text> {
  trial.send_alone(alone)
  trial.wait(pause)
  for _ in 0..wakes { expect trial.bottleneck.depart(trial.now) is none }
  trial.race()
}

type PercentOfPacket = Int where 0 <= it < 100

test "a pause that's shorter than a full packet changes nobody's turns" (
  kbit: Kbit,
  alone: List<Cost>,
  percent: PercentOfPacket,
  wakes: u8,
) {
  trial = Trial(kbit)
  pause = trial.time_for(1500) * percent / 100
  expect race_after(trial, alone, pause, wakes) == race_after(trial, alone, pause: 0s, wakes: 0)
}

type TenthsOfPacket = Int where 0 <= it <= 12
type PauseParts = List<(TenthsOfPacket, SlowKbit)> where it.size <= 6

test "each part of a pause is worth what the line could have carried at the speed that it had" (
  kbit: Kbit,
  alone: List<Cost>,
  parts: PauseParts,
) {
  var changed = Trial(kbit)
  changed.send_alone(alone)

  // The line makes up the first 2 ms. The odd bytes keep rounding from deciding a round's end.
  changed.wait(2ms + changed.time_for(75))
  var steady = copy changed
  for (tenths, speed) in parts {
    changed.wait(changed.time_for(150 * tenths))
    changed.set_speed(speed)
    steady.wait(steady.time_for(150 * tenths))
  }

  expect changed.race() == steady.race()
}

test "a burst that's waiting loses nothing, whatever speeds are set afterwards" (
  kbit: Kbit,
  downloads: FewDownloads,
  burst: FullPackets,
  speeds: List<Kbit>,
) {
  var trial = Trial(kbit)
  trial.start_downloads(downloads)

  // Most of it comes at the last moment, so the queue doesn't look as if it's draining.
  trial.send(1500, count: 8)
  trial.wait(100ms + trial.time_for(1500) * 2)
  trial.send(1500, count: burst)
  for speed in speeds {
    trial.set_speed(speed)
    trial.wait(10ms)
  }

  while trial.flow().held > 0 { trial.wait(100ms) }
  expect trial.flow().counts.delivered == burst + 8
}

// Keeps our queue standing until its next packet goes on the line, and returns how many it lost.
fn Trial.stand(edit self, packets: Int = 50) -> Int {
  lost = @flow().counts.dropped_early
  while @flow().waiting.size < packets { @send(1500) }
  @wait(max(@bottleneck.line.free_at - @now, 0s))
  @flow().counts.dropped_early - lost
}

fn Trial.back_up(edit self, packets: Int = 50) {
  while @flow().counts.dropped_early < 5 { _ = @stand(packets) }
}

type SlowKbit = Int where 1 <= it <= 4000
type Turns = Int where 0 <= it <= 40
type Changes = List<(SlowKbit, Turns)> where it.size <= 6

fn expect_steady_losses(kbit: Kbit, packets: Int, changes: Changes) {
  var trial = Trial(kbit), intervals_since_loss = 0.0
  trial.back_up(packets)
  for (speed, turns) in changes {
    trial.set_speed(speed)
    crossing = trial.time_for(1500)
    for _ in 0..turns {
      // An interval is at least two packets long, and has about √n drops after the nth. The queue
      // grows with that, or the drops themselves would clear it.
      most = trial.flow().counts.dropped_early.isqrt() / 2 + 2
      lost = trial.stand(packets + 2 * most)
      expect lost <= most
      if lost > 0 { intervals_since_loss = 0.0 }
      expect intervals_since_loss < 1.0
      intervals_since_loss += crossing.float_seconds() / (100ms + crossing * 2).float_seconds()
    }
  }
}

test "a backed-up pair loses packets in every interval, a few at a time, whatever speeds are set" (
  kbit: Kbit,
  packets: StandingQueue,
  changes: Changes,
) {
  expect_steady_losses(kbit, packets, changes)
}

test "a backed-up pair's losses go on when the speed goes down, up and down again" {
  expect_steady_losses(32, packets: 20, changes: [(1, 1), (15, 7), (1, 3)])
}

// Our pair sends at twice the line's speed. After some packets, the attendant slips and corrects
// it.
fn expect_same_losses(kbit: Kbit, sent_before: Int, slips: [Speed], leeway: Int) {
  var trials = [Trial(kbit), Trial(kbit)]
  for number in 0..400 {
    if number == sent_before {
      for speed in slips + [kbit] { trials[0].set_speed(speed) }
    }

    for edit trial in trials {
      trial.send(1500)
      trial.wait(trial.time_for(750))
    }

    lost = trials.map(trial => trial.flow().counts.dropped_early)
    expect (lost[0] - lost[1]).abs() <= leeway
  }
}

test "speeds that are set and taken back at once don't change when a pair loses packets" (
  kbit: Kbit,
  sent_before: u8,
  slips: List<Speed>,
) {
  // Scaling a time rounds it, which can move a drop by one turn.
  expect_same_losses(kbit, sent_before, slips, leeway: 1)
}

test "a speed that's taken back at once changes nothing for a pair that's about to clear" {
  expect_same_losses(32, sent_before: each(240..260), slips: [each(1, 1_000_000)], leeway: 0)
}

// Returns how many packets our pair has lost by the time that it next sends one.
fn lost_by_next_turn(take trial: Trial) -> Int {
  delivered = trial.flow().counts.delivered
  while trial.flow().counts.delivered == delivered {
    trial.wait(trial.bottleneck.line.free_at - trial.now)
  }

  trial.flow().counts.dropped_early
}

test "a higher speed costs a backed-up pair no more packets at its next turn" {
  (kbit, faster): (Kbit, Speed) = each((32, 33), (32, 512), (64, 1_000_000), (512, 2000))
  var trial = Trial(kbit)
  trial.back_up()
  unchanged = lost_by_next_turn(trial)
  trial.set_speed(faster)
  expect lost_by_next_turn(trial) == unchanged
}

test "idle time from a slow line doesn't let a pair pass for light on a fast one" (
  faster: Kbit,
  percent: PercentOfPacket,
) {
  var trial = Trial(32)
  trial.bottleneck.open("rival")
  trial.send(1500)
  _ = trial.drain()
  trial.wait(trial.time_for(1500) * percent / 100)
  trial.send(1500)
  _ = trial.drain()

  // Our pair's queue has only just emptied.
  trial.set_speed(faster)
  for name in ["ours", "rival"] { trial.send(1500, name) }
  expect trial.drain() == ["rival", "ours"]
}
