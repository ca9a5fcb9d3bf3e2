// A pause is worth just what the line could have carried in it, so a short one earns no turns.
import ../packet { Cost }
import ../trials { Trial }
import ./drawn { Kbit, SlowKbit }

type PercentOfPacket = Int where 0 <= it < 100
type TenthsOfPacket = Int where 0 <= it <= 12
type PauseParts = List<(TenthsOfPacket, SlowKbit)> where it.size <= 6

fn Trial.send_alone(edit self, costs: [Cost]) {
  @bottleneck.open("rival")
  for cost in [1500] + costs { @send(cost) }
  _ = @drain()
}

// Our pair races a rival. Returns who sent each packet.
fn Trial.race(edit self) -> List<Text> {
  for _ in 0..6 {
    for name in ["ours", "rival"] { @send(500, name) }
  }

  @drain()
}

// Our pair sends alone, and pauses while the relay wakes.
fn race_after(take trial: Trial, alone: [Cost], pause: Duration, wakes: u8) -> List<Text> {
  trial.send_alone(alone)
  trial.wait(pause)
  for _ in 0..wakes { expect trial.bottleneck.depart(trial.now) is none }
  trial.race()
}

test "a pause that's shorter than a full packet changes nobody's turns" (
  kbit: Kbit,
  alone: List<Cost>,
  percent: PercentOfPacket,
  wakes: u8,
) {
  trial = Trial(kbit)
  pause = trial.time_for(1500) * percent / 100
  expect race_after(trial, alone, pause, wakes) == race_after(trial, alone, pause: 0s, wakes: 0)
}

test "each part of a pause is worth what the line could have carried at the speed that it had" (
  kbit: Kbit,
  alone: List<Cost>,
  parts: PauseParts,
) {
  var changed = Trial(kbit)
  changed.send_alone(alone)

  // The line makes up the first 2 ms. The odd bytes keep rounding from deciding a round's end.
  changed.wait(2ms + changed.time_for(75))
  var steady = copy changed
  for (tenths, speed) in parts {
    changed.wait(changed.time_for(150 * tenths))
    changed.set_speed(speed)
    steady.wait(steady.time_for(150 * tenths))
  }

  expect changed.race() == steady.race()
}

test "idle time from a slow line doesn't let a pair pass for light on a fast one" (
  faster: Kbit,
  percent: PercentOfPacket,
) {
  var trial = Trial(32)
  trial.bottleneck.open("rival")
  trial.send(1500)
  _ = trial.drain()
  trial.wait(trial.time_for(1500) * percent / 100)
  trial.send(1500)
  _ = trial.drain()

  // Our pair's queue has only just emptied.
  trial.set_speed(faster)
  for name in ["ours", "rival"] { trial.send(1500, name) }
  expect trial.drain() == ["rival", "ours"]
}
