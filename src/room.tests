// Who loses packets when drawn downloads fill a small memory.
import ./fixtures { start }
import ./packet { Cost }
import ./trials { Trial }

// At this speed a byte takes a microsecond.
const kbit = 8000

data Sender { name: Text, cost: Cost, bunch: Int = 1, gap: Duration, next_at: MonotonicTime }

fn trial_of(senders: [Sender], idle_pairs: Int, memory: Int) -> Trial {
  var trial = Trial(kbit, senders.map(sender => sender.name[..]), memory)
  for number in 0..idle_pairs { trial.bottleneck.open("idle-{number}") }
  trial
}

fn Trial.play(edit self, edit senders: [Sender], time: Duration) {
  ends_at = @now + time
  while @now < ends_at {
    edit sender = senders.min_by(each => each.next_at) else panic("there are no senders")
    @wait(sender.next_at - @now)
    @send(sender.cost, sender.name, count: sender.bunch)
    sender.next_at += sender.gap
  }
}

fn Trial.lost_for_room(self) -> Int { @flow().counts.dropped_for_room }

type LargeCost = Int where 750 <= it <= 1500
type PercentOver = Int where 110 <= it <= 600
type PercentUnder = Int where 10 <= it <= 90
type Percent = Int where 0 <= it < 100

// Each sends more than it could get, even if the downloads had the line to themselves.
data Download { cost: LargeCost, percent_of_share: PercentOver, starts_after_us: u16 }

type Downloads = List<Download> where 2 <= it.size <= 12

test "a pair within its share of the line loses nothing for room, while downloads can give way" (
  downloads: Downloads,
  cost: Cost,
  percent_of_share: PercentUnder,
  joins_after: u8,
  idle_pairs: u8,
  percent_of_memory: Percent,
) {
  pairs = downloads.size + 1
  var senders = List.filled_by(downloads.size, at => Sender {
    name: "download-{at}",
    cost: downloads[at].cost,
    gap: downloads[at].cost * downloads.size * 100us / downloads[at].percent_of_share,
    next_at: start + Int(downloads[at].starts_after_us) * 1us,
  })

  gap = cost * pairs * 100us / percent_of_share
  senders.insert(Int(joins_after) % pairs, Sender { name: "ours", cost, gap, next_at: start })

  // There's room for two of our packets, and any download's packet is more than an equal share.
  least = max(2 * cost, 1500)
  most = (downloads.map(download => download.cost).min() else 1500) * (pairs + idle_pairs)
  if most <= least { return }
  memory = least + (min(most, 1500 * pairs) - least) * percent_of_memory / 100
  var trial = trial_of(senders, idle_pairs, memory)

  // At first, nothing tells a download from a light pair.
  round = 1500 * pairs * 1us
  trial.play(edit senders, 66ms + round * 40)
  lost_at_first = trial.lost_for_room()
  trial.play(edit senders, round * 60)
  expect trial.lost_for_room() == lost_at_first
}

test "a light pair keeps a bunch of three full packets, beside downloads that hold one each" {
  var senders =
    List.filled_by(12, at => Sender { name: "download-{at}", cost: 1433, gap: 5ms, next_at: start })
  senders.push(Sender { name: "ours", cost: 1500, bunch: 3, gap: 120ms, next_at: start + 50ms })
  var trial = trial_of(senders, idle_pairs: 0, memory: 15_000)
  trial.play(edit senders, 2s)
  expect trial.lost_for_room() == 0
}

test "downloads that fill the memory share the line, even if one sends far more than the other" {
  var senders = [
    Sender { name: "fast", cost: 1500, gap: 100us, next_at: start },
    Sender { name: "slow", cost: 1500, gap: 2ms, next_at: start },
  ]
  var trial = trial_of(senders, idle_pairs: 200, memory: 15_000)
  trial.play(edit senders, 3s)
  for sender in senders {
    expect (trial.flow(sender.name).counts.delivered - 1000).abs() <= 4
  }
}
