// Whether what a pair sends keeps within its reserved rate. It goes by the packets that arrive,
// where the pair's own allowance goes by those that leave.
//
// The first packet that's beyond the rate begins a grace period of one interval, in which the pair
// may send anything. It doesn't get a second one.
import ./allowance { Allowance }
import ./packet { Packet }
import ./reservations { Rate }
import ./tuning { Interval }

pub type Meter {
  // What's left of an allowance that has paid for each packet on arrival. It's full if it's none.
  pub readonly left: Allowance? = none,

  // When the first packet came that it couldn't pay for.
  pub readonly grace_began_at: MonotonicTime? = none,
  pub readonly is_over_rate: Bool = false,
}

pub fn Meter.new() -> Meter { Meter {} }

pub fn Meter.add(edit self, packet: Packet, reserved: Rate, interval: Interval) {
  // A pair goes over its rate if it has none, or if it sends too much after its grace period.
  claim @is_over_rate
    == (old @is_over_rate
      or reserved == 0
      or (old @grace_began_at) is some(began_at)
        and packet.arrived_at - began_at > interval
        and (old @left) is some(allowance)
        and allowance.millibits_at(packet.arrived_at) < packet.cost() * 8000)

  if reserved == 0 { @is_over_rate = true }
  if @is_over_rate { return }
  now = packet.arrived_at
  if @grace_began_at is some(began_at) and now - began_at <= interval { return }

  var left = @left else Allowance.full(reserved, now)
  left.change_rate(reserved, now)
  if left.covers(packet.cost(), now) {
    left.spend(packet.cost(), now)
    @left = left
  } else if @grace_began_at is none {
    @grace_began_at = now
    @left = none
  } else {
    @is_over_rate = true
  }
}
