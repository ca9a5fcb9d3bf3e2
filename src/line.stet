// The slow line: how long a packet takes to cross it, and when it's free for the next.
import ./packet { Cost }

// In thousands of bits a second.
pub type Speed = Int where 1 <= it <= 1_000_000, "has to be from 1 to 1000000"

// A millibit is a thousandth of a bit, which is what 1 kbit/s carries in a microsecond. So a time
// at any speed is a whole number of them, and nothing is lost to rounding.
pub const millibits_in_a_byte = 8000

// Timers wake a little late. The line makes up this much lost time, so that it still reaches its
// speed. It saves up no more than that, however long it has been idle.
pub const catch_up = 2ms

pub type Line {
  pub readonly speed: Speed,
  pub readonly free_at: MonotonicTime = MonotonicTime.distant_past(),
}

pub fn Line.new(speed: Speed) -> Line { Line { speed } }

// A packet that's already on the line keeps its time.
pub fn Line.set_speed(edit self, speed: Speed) { @speed = speed }

// This rounds up, so that the relay is never faster than the line.
pub fn crossing_time(speed: Speed, cost: Cost) -> Duration {
  claim (result.micros() - 1) * speed < cost * 8 * 1000 <= result.micros() * speed

  (cost * millibits_in_a_byte).ceil_div(speed) * 1us
}

pub fn Line.is_free(self, now: MonotonicTime) -> Bool { now >= @free_at }

// When the line's time starts to go unused, if it's given nothing more. It makes up any before
// that.
pub fn Line.idle_from(self) -> MonotonicTime { @free_at + catch_up }

// Puts a packet on the line, behind any that's there.
pub fn Line.carry(edit self, cost: Cost, now: MonotonicTime) {
  @free_at = max(@free_at, now - catch_up) + crossing_time(@speed, cost)
}
