// The two times that early drops go by, which depend on the line's speed.
import ./line { Speed, crossing_time }
import ./packet { max_cost }

pub type Interval = Duration where 1ms <= it <= 1m

pub data Tuning {
  target: Duration,    // A packet that waits this long is late.
  interval: Interval,  // How long a sender gets to react.
}

pub type RoundTrip = Duration where 1ms <= it <= 10s, "has to be from 1ms to 10s"

// On a slow line, a packet can wait for one large one even when there's no queue to speak of.
pub fn tuning_for(speed: Speed, round_trip: RoundTrip) -> Tuning {
  full_packet = crossing_time(speed, max_cost)
  Tuning { target: max(5ms, full_packet * 3 / 2), interval: round_trip + full_packet * 2 }
}
