// Decides when to drop early from a flow that keeps a standing queue. It's CoDel (RFC 8289), except
// that the clock only starts once the flow's first burst has left, and its queue isn't draining by
// itself. On a slow line a burst can take many intervals to drain, and makes all that follows it
// late, though its sender slowed down long ago. A flow that keeps within its reserved rate isn't
// dropped from at all, since its queue has to drain in the end.
import ./meter { Meter }
import ./packet { Packet, max_cost }
import ./reservations { Rate }
import ./tuning { Interval, Tuning }

// A flow that backs up again within this many intervals of a drop isn't given a fresh start.
const intervals_remembered = 16

// Whether the queue has shrunk by a quarter while this packet waited. If any shrinking would do, a
// flow could keep a long queue for hours by sending just under its share.
pub fn is_draining(packet: Packet, behind: Size) -> Bool { behind * 4 <= packet.ahead * 3 }

pub type Codel {
  // The last time that the flow had no standing queue.
  pub readonly clear_at: MonotonicTime = MonotonicTime.distant_past(),

  // Whether all that has arrived since then is part of a burst.
  pub readonly is_bursting: Bool = false,

  // What had arrived by this time is part of a burst.
  pub readonly spared_until: MonotonicTime = MonotonicTime.distant_past(),

  // The target at the flow's last turn.
  pub readonly target: Duration = 0s,

  // What had arrived by this time was in a standing queue when the line slowed down.
  pub readonly late_until: MonotonicTime = MonotonicTime.distant_past(),

  // It has been given all that has arrived since the flow was clear.
  pub readonly meter: Meter = Meter(),

  pub readonly next_drop_at: MonotonicTime? = none,
  pub readonly drops: Size = 0,
  last_drop_at: MonotonicTime = MonotonicTime.distant_past(),
}

pub fn Codel.new() -> Codel { Codel {} }

pub fn Codel.mark_clear(edit self, now: MonotonicTime) {
  @clear_at = now
  @is_bursting = true
  @spared_until = max(@spared_until, now)
  @meter = Meter()
  @next_drop_at = none
}

// Settles whether a packet is part of a burst as it arrives, so that no later speed can change
// that.
pub fn Codel.arrive(edit self, packet: Packet, reserved: Rate, interval: Interval) {
  claim @is_bursting == (old @is_bursting and packet.arrived_at - @clear_at <= interval)
  claim @spared_until
    == if @is_bursting { max(old @spared_until, packet.arrived_at) } else { old @spared_until }

  if packet.arrived_at - @clear_at > interval { @is_bursting = false }
  if @is_bursting { @spared_until = max(@spared_until, packet.arrived_at) }
  @meter.add(packet, reserved, interval)
}

pub fn Codel.is_late(self, packet: Packet, tuning: Tuning, now: MonotonicTime) -> Bool {
  now - packet.arrived_at >= tuning.target or packet.arrived_at <= @late_until
}

// Call this at each turn. A standing queue's oldest packets may have waited on a faster line. By a
// slower one's target they'd be on time, and that would make a burst of the whole queue.
pub fn Codel.follow_target(edit self, target: Duration, now: MonotonicTime) {
  if target > @target and not @is_bursting { @late_until = now }
  @target = target
}

// Scales the time between `pivot` and the next drop to a new interval. If that time stayed as it
// was, a flow that had waited for its turn on a slow line would owe many of a fast line's drops.
pub fn Codel.rescale(edit self, from: Interval, to: Interval, pivot: MonotonicTime) {
  due_at = @next_drop_at else return
  @next_drop_at = pivot + (due_at - pivot) * to.micros() / from.micros()
}

// Judges a packet whose turn has come. `behind` is the bytes that are waiting behind it.
pub fn Codel.should_drop(
  edit self,
  packet: Packet,
  behind: Size,
  tuning: Tuning,
  now: MonotonicTime,
) -> Bool {
  claim result
    == ((old self).is_late(packet, tuning, now)
      and behind > 1500
      and packet.arrived_at > old @spared_until
      and (old @next_drop_at) is some(due_at)
      and now >= due_at
      and old @meter.is_over_rate)

  // Each drop brings the next one closer.
  claim if result {
    @drops == old @drops + 1
      and @clear_at == old @clear_at
      and (old @next_drop_at) is some(due_at)
      and @next_drop_at == due_at + gap_after(@drops, tuning.interval)
  }

  // A flow that's backed up past its burst, and isn't draining, gets a time for its first drop.
  // That's only put off while it keeps within its reserved rate, and only clearing calls it off.
  claim if not (old self).is_late(packet, tuning, now) or behind <= 1500 {
    @clear_at == now and @next_drop_at is none
  } else if not result {
    is_past_burst = packet.arrived_at > old @spared_until
    if is_past_burst and behind > packet.ahead * 3 / 4 and (old @next_drop_at) is none {
      @clear_at == old @clear_at and @next_drop_at == now + tuning.interval
    } else if is_past_burst and (old @next_drop_at) is some(due_at) and now >= due_at {
      self == Codel { ..old self, next_drop_at: now }
    } else {
      self == old self
    }
  }

  if not @is_late(packet, tuning, now) or behind <= max_cost {
    @mark_clear(now)
    return false
  }

  if packet.arrived_at <= @spared_until { return false }
  due_at = @next_drop_at else {
    if is_draining(packet, behind) { return false }
    is_relapse = now - @last_drop_at < tuning.interval * intervals_remembered
    @drops = if is_relapse { @drops / 2 } else { 0 }
    @next_drop_at = now + tuning.interval
    return false
  }

  if now < due_at { return false }
  if not @meter.is_over_rate {
    // Drops don't add up meanwhile, or they'd all come at once if it went over.
    @next_drop_at = now
    return false
  }

  @drops += 1
  @last_drop_at = now
  @next_drop_at = due_at + gap_after(@drops, tuning.interval)
  true
}

// The time from one drop to the next, which is interval / √drops.
pub fn gap_after(drops: Size, interval: Interval) -> Duration {
  require drops > 0
  spec squared = interval.micros() * interval.micros()
  claim result.micros() * result.micros() * drops <= squared
  claim (result.micros() + 1) * (result.micros() + 1) * drops > squared

  (interval.micros() * interval.micros() / drops).isqrt() * 1us
}

pub proof fn gaps_never_grow(drops: Size, more_drops: Size, interval: Interval) {
  require 0 < drops <= more_drops

  claim gap_after(more_drops, interval) <= gap_after(drops, interval) <= interval
}
