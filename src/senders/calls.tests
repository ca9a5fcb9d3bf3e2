// A call within its share waits only for the packet that's on the line.
import ../trials { Costs, Trial }
import ./drawn { Kbit, PercentOfShare, PercentSpare, SmallCost }

type SomeDownloads = Int where 2 <= it <= 20
type VoiceCost = Int where 33 <= it <= 400
type Callers = Int where 1 <= it <= 2

// It starts after this many of the call's packets.
data Download { costs: Costs, starts_after: u8 }

type Downloads = List<Download> where 1 <= it.size <= 12

// The call sends as fast as README.md's margin allows, less what it has to spare.
fn expect_no_lag(kbit: Kbit, downloads: [Download], cost: Int, callers: Int, spare: Int) {
  var trial = Trial(kbit)
  for number in 0..downloads.size { trial.bottleneck.open("download-{number}") }
  bunch = cost * callers
  gap = trial.time_for(bunch) * (2 * downloads.size + 3) * 1500 / (3000 - bunch) * 100
    / (100 - spare)
  for number in -(3000.ceil_div(bunch))..256 + 40_000 / bunch {
    for at, download in downloads {
      if number == download.starts_after { trial.start_download("download-{at}", download.costs) }
    }

    for _ in 0..callers { trial.send(cost) }
    trial.wait(gap)
  }

  // The second caller's packet waits for the first's too.
  on_the_line = max(downloads.flat_map(download => download.costs).max() else 0, cost)
  expect trial.flow().counts.delivered + trial.flow().waiting.size == trial.flow().counts.received
  expect trial.bottleneck.delays["ours"].actual.worst
    <= trial.time_for(on_the_line) + trial.time_for(cost) * (callers - 1)
}

test "a call within half its share waits for one packet at most, whenever downloads start" (
  kbit: Kbit,
  downloads: SomeDownloads,
  cost: SmallCost,
  percent: PercentOfShare,
  sent_alone: u8,
) {
  var trial = Trial(kbit)
  for number in 0..Int(sent_alone) + 20 {
    trial.send(cost)
    trial.wait(trial.time_for(cost) * (downloads + 1) * 100 / percent)
    if number == sent_alone { trial.start_downloads(downloads) }
  }

  trial.wait(trial.time_for(1500))
  expect trial.flow().counts.delivered == trial.flow().counts.received
  expect trial.bottleneck.delays["ours"].actual.worst <= trial.time_for(1500)
}

test "a call that's under way waits for one packet at most, whatever the downloads send, and when" (
  kbit: Kbit,
  downloads: Downloads,
  cost: VoiceCost,
  callers: Callers,
  spare: PercentSpare,
) {
  expect_no_lag(kbit, downloads, cost, callers, spare)
}

test "a call at the margin waits for one packet at most, beside downloads that send in step" {
  costs: Costs = each([100], [400], [751], [1000], [1433], [1499], [28, 1500, 1471])
  downloads = List.filled(each(1, 8), Download { costs, starts_after: 0 })
  expect_no_lag(256, downloads, cost: each(65, 400), callers: 1, spare: 0)
}
