// All that can happen to a scheduler, for the proofs about whole runs. Each of those spells out the
// events that concern it, and gives the rest to `play`. The program doesn't call this.
import ../line { Speed }
import ../packet { Packet }
import ../reservations { Reservation }
import ../scheduler { Scheduler }
import ../tuning { Tuning }

// There's a case for each way to change a scheduler.
pub type Event =
  | arrival(Text, Packet)
  | turn(MonotonicTime)
  | idle_round
  | opening(Text)
  | closing(Text)
  | too_large(Text)
  | unsent(Text)
  | tidying
  | reserving(Reservation, MonotonicTime)
  | setting_speed(Speed, Tuning, now: MonotonicTime, free_at: MonotonicTime)

pub fn play(edit scheduler: Scheduler, event: Event) {
  // While a flow is open, only an arrival or a turn can touch its burst or cut it back. Nor can any
  // other event change its credit while a packet is waiting.
  claim if event is not :arrival(_, _) | :turn(_) {
    every name, was in (old scheduler).flows {
      (event is :closing(closed) and closed == name)
        or scheduler.flows.get(name) is some(flow)
          and flow.codel.burst == was.codel.burst
          and flow.counts.cut_back() == was.counts.cut_back()
          and (flow.credit == was.credit or (old scheduler).held == 0)
    }
  }

  match event {
    :arrival(name, packet) => scheduler.add(name, packet)
    :turn(now) => _ = scheduler.step(now)
    :idle_round => if scheduler.held == 0 { scheduler.end_idle_round() }
    :opening(name) => scheduler.open(name)
    :closing(name) => _ = scheduler.close(name)
    :too_large(name) => scheduler.count_too_large(name)
    :unsent(name) => scheduler.count_unsent(name)
    :tidying => scheduler.release_spare_memory()
    :reserving(wanted, now) => _ = scheduler.reserve(wanted, now)
    :setting_speed(speed, tuning, now, free_at) =>
      _ = scheduler.set_speed(speed, tuning, now, free_at)
  }
}
