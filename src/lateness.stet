// Whether a flow's packet is late when its turn comes.
//
// It's late once it has waited for the target. But a standing queue's oldest packets may have
// waited on a faster line. By a slower one's target they'd be on time, which would clear the flow
// and make a burst of its whole queue. So that queue stays late.
import ./burst { Burst }
import ./packet { Packet }

pub type Lateness {
  // The target at the flow's last turn.
  pub readonly target: Duration = 0s,

  // What had arrived by this time was in a standing queue when the line slowed down.
  pub readonly late_until: MonotonicTime = MonotonicTime.distant_past(),
}

pub spec fn Lateness.is_late(self, packet: Packet, now: MonotonicTime) -> Bool {
  now - packet.arrived_at >= @target or packet.arrived_at <= @late_until
}

pub fn Lateness.new() -> Lateness { Lateness {} }

// Notes whether the line has slowed down since the last turn, and returns whether the packet is
// late.
pub fn Lateness.judge(
  edit self,
  packet: Packet,
  burst: Burst,
  target: Duration,
  now: MonotonicTime,
) -> Bool {
  claim result == @is_late(packet, now)

  if target > @target and not burst.is_open { @late_until = now }
  @target = target
  now - packet.arrived_at >= target or packet.arrived_at <= @late_until
}
