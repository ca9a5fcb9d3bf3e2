// A backed-up pair goes on losing packets steadily, whatever speeds are set.
import ../line { Speed }
import ../trials { Trial }
import ./drawn { Kbit, SlowKbit, StandingQueue }

type Turns = Int where 0 <= it <= 40
type Changes = List<(SlowKbit, Turns)> where it.size <= 6

fn Trial.back_up(edit self, packets: Int = 50) {
  while @flow().counts.dropped_early < 5 { _ = @stand(packets) }
}

fn expect_steady_losses(kbit: Kbit, packets: Int, changes: Changes) {
  var trial = Trial(kbit), intervals_since_loss = 0.0
  trial.back_up(packets)
  for (speed, turns) in changes {
    trial.set_speed(speed)
    crossing = trial.time_for(1500)
    for _ in 0..turns {
      // An interval is at least two packets long, and has about √n drops after the nth. The queue
      // grows with that, or the drops themselves would clear it.
      most = trial.flow().counts.dropped_early.isqrt() / 2 + 2
      lost = trial.stand(packets + 2 * most)
      expect lost <= most
      if lost > 0 { intervals_since_loss = 0.0 }
      expect intervals_since_loss < 1.0
      intervals_since_loss += crossing.float_seconds() / (100ms + crossing * 2).float_seconds()
    }
  }
}

// Our pair sends at twice the line's speed. After some packets, the attendant slips and corrects
// it.
fn expect_same_losses(kbit: Kbit, sent_before: Int, slips: [Speed], leeway: Int) {
  var trials = [Trial(kbit), Trial(kbit)]
  for number in 0..400 {
    if number == sent_before {
      for speed in slips + [kbit] { trials[0].set_speed(speed) }
    }

    for edit trial in trials {
      trial.send(1500)
      trial.wait(trial.time_for(750))
    }

    lost = trials.map(trial => trial.flow().counts.dropped_early)
    expect (lost[0] - lost[1]).abs() <= leeway
  }
}

// Returns how many packets our pair has lost by the time that it next sends one.
fn lost_by_next_turn(take trial: Trial) -> Int {
  delivered = trial.flow().counts.delivered
  while trial.flow().counts.delivered == delivered {
    trial.wait(trial.bottleneck.line.free_at - trial.now)
  }

  trial.flow().counts.dropped_early
}

test "a backed-up pair loses packets in every interval, a few at a time, whatever speeds are set" (
  kbit: Kbit,
  packets: StandingQueue,
  changes: Changes,
) {
  expect_steady_losses(kbit, packets, changes)
}

test "a backed-up pair's losses go on when the speed goes down, up and down again" {
  expect_steady_losses(32, packets: 20, changes: [(1, 1), (15, 7), (1, 3)])
}

test "speeds that are set and taken back at once don't change when a pair loses packets" (
  kbit: Kbit,
  sent_before: u8,
  slips: List<Speed>,
) {
  // Scaling a time rounds it, which can move a drop by one turn.
  expect_same_losses(kbit, sent_before, slips, leeway: 1)
}

test "a speed that's taken back at once changes nothing for a pair that's about to clear" {
  expect_same_losses(32, sent_before: each(240..260), slips: [each(1, 1_000_000)], leeway: 0)
}

test "a higher speed costs a backed-up pair no more packets at its next turn" {
  (kbit, faster): (Kbit, Speed) = each((32, 33), (32, 512), (64, 1_000_000), (512, 2000))
  var trial = Trial(kbit)
  trial.back_up()
  unchanged = lost_by_next_turn(trial)
  trial.set_speed(faster)
  expect lost_by_next_turn(trial) == unchanged
}
