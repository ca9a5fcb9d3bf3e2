// Decides when to drop early from a flow that keeps a standing queue. It's CoDel (RFC 8289), except
// that the clock only starts once the flow's first burst has left, and its queue isn't draining by
// itself. On a slow line a burst can take many intervals to drain, and makes all that follows it
// late, though its sender slowed down long ago. A flow that keeps within its reserved rate isn't
// dropped from at all, since its queue has to drain in the end.
import ./burst { Burst }
import ./drop_clock { DropClock, gap_after }
import ./lateness { Lateness }
import ./meter { Meter }
import ./packet { Packet, max_cost }
import ./reservations { Rate }
import ./tuning { Interval, Tuning }

pub type Codel {
  pub readonly burst: Burst = Burst(),
  pub readonly lateness: Lateness = Lateness(),
  pub readonly meter: Meter = Meter(),  // for all that has arrived since the flow was clear
  pub readonly clock: DropClock = DropClock(),
}

// Whether this is `was` once a packet has arrived. If the flow is clear, that begins a burst, which
// lasts until a packet comes more than an interval later. A flow with no rate is always over it.
pub spec fn Codel.has_received(
  self,
  packet: Packet,
  was: Codel,
  is_clear: Bool,
  reserved: Rate,
  interval: Interval,
) -> Bool {
  now = packet.arrived_at
  is_in_burst = is_clear or was.burst.is_open and now - was.burst.began_at <= interval
  spared_until = was.burst.spared_until
  @burst.began_at == (if is_clear { now } else { was.burst.began_at })
    and @burst.is_open == is_in_burst
    and @burst.spared_until == (if is_in_burst { max(spared_until, now) } else { spared_until })
    and (is_clear or @clock == was.clock)
    and (reserved > 0 or @meter.is_over_rate)
}

pub fn Codel.new() -> Codel { Codel {} }

// Call this whenever the flow has no standing queue.
pub fn Codel.mark_clear(edit self, now: MonotonicTime) {
  @burst.begin(now)
  @meter = Meter()
  @clock.stop()
}

pub fn Codel.arrive(edit self, packet: Packet, reserved: Rate, interval: Interval) {
  @burst.add(packet, interval)
  @meter.add(packet, reserved, interval)
}

pub fn Codel.rescale(edit self, from: Interval, to: Interval, pivot: MonotonicTime) {
  @clock.rescale(from, to, pivot)
}

// Each case but the last is a reason to spare a packet.
type Verdict =
  | clear            // It's on time, or no more than one full packet is behind it.
  | in_burst         // It's part of a burst.
  | draining         // The clock hasn't started, and the queue is shrinking by itself.
  | newly_backed_up  // The clock only starts now.
  | not_due          // The next drop is still to come.
  | within_rate      // A drop is due, but the flow keeps within its reserved rate.
  | drop

fn Codel.verdict(self, packet: Packet, is_late: Bool, behind: Size, now: MonotonicTime) -> Verdict {
  if not is_late or behind <= max_cost { return :clear }
  if @burst.includes(packet) { return :in_burst }
  due_at = @clock.next_drop_at else {
    return if is_draining(packet, behind) { :draining } else { :newly_backed_up }
  }

  if now < due_at { return :not_due }
  if @meter.is_over_rate { :drop } else { :within_rate }
}

// Whether the queue has shrunk by a quarter while this packet waited. If any shrinking would do, a
// flow could keep a long queue for hours by sending just under its share.
pub fn is_draining(packet: Packet, behind: Size) -> Bool { behind * 4 <= packet.ahead * 3 }

// Judges a packet whose turn has come. `behind` is the bytes that are waiting behind it.
pub fn Codel.should_drop(
  edit self,
  packet: Packet,
  behind: Size,
  tuning: Tuning,
  now: MonotonicTime,
) -> Bool {
  spec is_past_burst = packet.arrived_at > old @burst.spared_until
  spec is_due = (old @clock.next_drop_at) is some(time) and now >= time
  claim result
    == (@lateness.is_late(packet, now)
      and behind > 1500
      and is_past_burst
      and is_due
      and old @meter.is_over_rate)

  // Each drop brings the next one closer.
  claim if result {
    @clock.drops == old @clock.drops + 1
      and @burst == old @burst
      and (old @clock.next_drop_at) is some(due_at)
      and @clock.next_drop_at == due_at + gap_after(@clock.drops, tuning.interval)
  }

  // A flow that's backed up past its burst, and isn't draining, gets a time for its first drop.
  // That's only put off while it keeps within its reserved rate, and only clearing calls it off.
  claim if not @lateness.is_late(packet, now) or behind <= 1500 {
    @burst.began_at == now and @clock.next_drop_at is none
  } else if not result {
    @burst == old @burst
      and @meter == old @meter
      and if is_past_burst and behind > packet.ahead * 3 / 4 and (old @clock.next_drop_at) is none {
        @clock.next_drop_at == now + tuning.interval
      } else if is_past_burst and is_due {
        @clock.next_drop_at == now and @clock.drops == old @clock.drops
      } else {
        @clock == old @clock
      }
  }

  is_late = @lateness.judge(packet, @burst, tuning.target, now)
  verdict = @verdict(packet, is_late, behind, now)
  match verdict {
    :clear => @mark_clear(now)
    :in_burst | :draining | :not_due => {}
    :newly_backed_up => @clock.start(tuning.interval, now)
    :within_rate => @clock.put_off(now)
    :drop => @clock.count_drop(tuning.interval, now)
  }

  verdict is :drop
}
