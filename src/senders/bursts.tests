// A pair loses nothing for one brief burst, unless it then keeps its queue standing.
import ../counts { Counts }
import ../fixtures { start }
import ../trials { Trial }
import ./drawn { FewDownloads, FullPackets, Kbit, PercentOfShare, SmallCost }

// A line of 512 kbit/s, on which our pair has these downloads for rivals.
type Crowd { trial: Trial, downloads: List<Text> }

fn Crowd.new(size: Int) -> Crowd {
  downloads = List.filled_by(size, number => "download-{number}")
  var trial = Trial(512, memory: 1 << 20)
  for name in downloads { trial.bottleneck.open(name) }
  Crowd { trial, downloads }
}

// Lets time pass, while the downloads keep enough waiting to be dropped from.
fn Crowd.wait(edit self, ms: Int) {
  for _ in 0..ms {
    for name in @downloads {
      @trial.send(1500, name, count: 8 - @trial.flow(name).waiting.size)
    }

    _ = @trial.flush()
    @trial.now += 1ms
  }
}

fn Crowd.send(edit self, count: Int, gap_ms: Int) {
  for _ in 0..count {
    @trial.send(1500)
    @wait(gap_ms)
  }
}

fn Crowd.drain(edit self, down_to: Int = 0) {
  while @trial.flow().waiting.size > down_to { @wait(1) }
}

// Sends 50 packets in a tenth of a second, and expects none of the flow's packets to be dropped.
fn Crowd.expect_burst_kept(edit self) {
  expected = Counts {
    ..@trial.flow().counts,
    received: @trial.flow().counts.received + 50,
    delivered: @trial.flow().counts.delivered + @trial.flow().waiting.size + 50,
  }

  @send(50, gap_ms: 2)
  @drain()
  expect @trial.flow().counts == expected
}

test "a brief burst loses nothing, even if it takes minutes to drain" {
  var trial = Trial(each(64, 1000, 20_000), memory: 1_500_000)
  for _ in 0..100 {
    trial.send(1500, count: 10)
    _ = trial.flush()
    trial.now += 1ms
  }

  _ = trial.drain()
  expect trial.flow().counts == Counts { received: 1000, delivered: 1000 }
}

test "a burst loses nothing beside downloads that are being dropped from" {
  var crowd = Crowd(each(1, 3, 10))
  crowd.wait(each(0, 3000))
  crowd.expect_burst_kept()
  crowd.expect_burst_kept()
  expect crowd.downloads.all(name => crowd.trial.flow(name).counts.dropped_early > 0)
}

test "a burst loses nothing in a flow that was dropped from and has since cleared" {
  var crowd = Crowd(each(0, 3))
  crowd.send(150, gap_ms: 10)
  crowd.drain(down_to: each(0, 1))
  expect crowd.trial.flow().counts.dropped_early > 10
  crowd.wait(each(0, 80, 3000))
  crowd.expect_burst_kept()
}

test "a burst loses nothing behind one packet that's still waiting for its turn" {
  var crowd = Crowd(10)
  crowd.wait(1000)
  crowd.send(4, gap_ms: 0)
  crowd.drain(down_to: 1)
  crowd.wait(200)
  expect crowd.trial.flow().waiting.size == 1
  crowd.expect_burst_kept()
}

test "a burst that's waiting loses nothing, whatever speeds are set afterwards" (
  kbit: Kbit,
  downloads: FewDownloads,
  burst: FullPackets,
  speeds: List<Kbit>,
) {
  var trial = Trial(kbit)
  trial.start_downloads(downloads)

  // Most of it comes at the last moment, so the queue doesn't look as if it's draining.
  trial.send(1500, count: 8)
  trial.wait(100ms + trial.time_for(1500) * 2)
  trial.send(1500, count: burst)
  for speed in speeds {
    trial.set_speed(speed)
    trial.wait(10ms)
  }

  while trial.flow().held > 0 { trial.wait(100ms) }
  expect trial.flow().counts.delivered == burst + 8
}

test "after one burst, a pair that stays within half its share loses nothing" (
  kbit: Kbit,
  downloads: FewDownloads,
  burst: FullPackets,
  cost: SmallCost,
  percent: PercentOfShare,
) {
  var trial = Trial(kbit)
  trial.start_downloads(downloads)
  trial.send(1500, count: burst)
  for _ in 0..burst * 1500 * percent / 25 / cost {
    trial.wait(trial.time_for(cost) * (downloads + 1) * 100 / percent)
    trial.send(cost)
  }

  while trial.flow().held > 0 { trial.wait(100ms) }
  expect trial.flow().counts.delivered == trial.flow().counts.received
}

test "after one burst, a pair that keeps its queue standing is soon dropped from" (
  kbit: Kbit,
  downloads: FewDownloads,
  burst: FullPackets,
) {
  var trial = Trial(kbit)
  trial.start_downloads(downloads)
  round = trial.time_for(1500) * (downloads + 1)

  // That's two round trips, and a few packets, after the burst has left.
  while trial.now - start < round * (burst + 8) + 210ms {
    while trial.flow().waiting.size < burst { trial.send(1500) }
    trial.wait(round)
  }

  expect trial.flow().counts.dropped_early > 0
}
