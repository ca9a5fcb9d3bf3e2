// Which of a flow's packets are part of a burst: all that it sends within an interval of being
// clear. They're never dropped early, however long they take to leave.
import ./packet { Packet }
import ./tuning { Interval }

pub type Burst {
  // The last time that the flow was clear.
  pub readonly began_at: MonotonicTime = MonotonicTime.distant_past(),

  // Whether all that has arrived since then came in time.
  pub readonly is_open: Bool = false,

  // What had arrived by this time is part of this burst, or of an earlier one.
  pub readonly spared_until: MonotonicTime = MonotonicTime.distant_past(),
}

pub fn Burst.new() -> Burst { Burst {} }

pub fn Burst.begin(edit self, now: MonotonicTime) {
  @began_at = now
  @is_open = true
  @spared_until = max(@spared_until, now)
}

// Settles whether a packet is part of the burst as it arrives, so that no later speed can change
// that.
pub fn Burst.add(edit self, packet: Packet, interval: Interval) {
  claim @is_open == (old @is_open and packet.arrived_at - @began_at <= interval)
  claim @spared_until
    == if @is_open { max(old @spared_until, packet.arrived_at) } else { old @spared_until }

  if packet.arrived_at - @began_at > interval { @is_open = false }
  if @is_open { @spared_until = max(@spared_until, packet.arrived_at) }
}

pub fn Burst.includes(self, packet: Packet) -> Bool { packet.arrived_at <= @spared_until }
