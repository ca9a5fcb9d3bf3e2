// When a backed-up flow's next early drop is due. Each drop brings the one after it closer.
import ./tuning { Interval }

// A flow that backs up again within this many intervals of a drop isn't given a fresh start.
const intervals_remembered = 16

pub type DropClock {
  pub readonly next_drop_at: MonotonicTime? = none,  // none while the clock is stopped
  pub readonly drops: Size = 0,
  last_drop_at: MonotonicTime = MonotonicTime.distant_past(),
}

pub fn DropClock.new() -> DropClock { DropClock {} }

pub fn DropClock.start(edit self, interval: Interval, now: MonotonicTime) {
  is_relapse = now - @last_drop_at < interval * intervals_remembered
  @drops = if is_relapse { @drops / 2 } else { 0 }
  @next_drop_at = now + interval
}

pub fn DropClock.stop(edit self) { @next_drop_at = none }

// Keeps one drop due without making it. If more added up meanwhile, they'd all come at once.
pub fn DropClock.put_off(edit self, now: MonotonicTime) {
  claim self == DropClock { ..old self, next_drop_at: now }

  @next_drop_at = now
}

pub fn DropClock.count_drop(edit self, interval: Interval, now: MonotonicTime) {
  require @next_drop_at is not none

  due_at = @next_drop_at else never
  @drops += 1
  @last_drop_at = now
  @next_drop_at = due_at + gap_after(@drops, interval)
}

// Scales the time between `pivot` and the next drop to a new interval. If that time stayed as it
// was, a flow that had waited for its turn on a slow line would owe many of a fast line's drops.
pub fn DropClock.rescale(edit self, from: Interval, to: Interval, pivot: MonotonicTime) {
  due_at = @next_drop_at else return
  @next_drop_at = pivot + (due_at - pivot) * to.micros() / from.micros()
}

// The time from one drop to the next, which is interval / √drops.
pub fn gap_after(drops: Size, interval: Interval) -> Duration {
  require drops > 0
  spec squared = interval.micros() * interval.micros()
  claim result.micros() * result.micros() * drops <= squared
  claim (result.micros() + 1) * (result.micros() + 1) * drops > squared

  (interval.micros() * interval.micros() / drops).isqrt() * 1us
}

pub proof fn gaps_never_grow(drops: Size, more_drops: Size, interval: Interval) {
  require 0 < drops <= more_drops

  claim gap_after(more_drops, interval) <= gap_after(drops, interval) <= interval
}
