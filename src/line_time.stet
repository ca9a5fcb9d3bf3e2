// Some of the line's time that has yet to be accounted for. It's kept as what the line could have
// carried, so a change of speed doesn't change its worth.
import ./line { Speed, millibits_in_a_byte }

pub type LineTime {
  pub readonly millibits: Size = 0,  // what it was worth at `counted_at`
  pub readonly counted_at: MonotonicTime = MonotonicTime.distant_past(),
}

pub fn LineTime.new() -> LineTime { LineTime {} }

pub fn LineTime.starting_at(now: MonotonicTime) -> LineTime { LineTime { counted_at: now } }

// Adds the time until `now` at this speed, leaving out any before `from`, up to a limit.
pub fn LineTime.counted_until(
  self,
  now: MonotonicTime,
  speed: Speed,
  most_bytes: u32,
  from: MonotonicTime = MonotonicTime.distant_past(),
) -> LineTime {
  // A Duration stops growing far above the limit, where an Int would overflow.
  added = (max(now - max(from, @counted_at), 0s) * speed).micros()
  LineTime {
    millibits: min(@millibits + added, Int(most_bytes) * millibits_in_a_byte),
    counted_at: now,
  }
}

pub fn LineTime.bytes(self) -> Size { @millibits / millibits_in_a_byte }

pub fn LineTime.spend(edit self, bytes: Size) {
  require bytes <= @bytes()

  @millibits -= bytes * millibits_in_a_byte
}

// Rounds it down to a whole number of microseconds at this speed.
pub fn LineTime.round_down(edit self, speed: Speed) { @millibits -= @millibits % speed }
