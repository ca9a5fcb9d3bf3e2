// How long packets waited, here and in the plain queue.

// The total is a float, since a busy relay could overflow a count of microseconds.
pub data Waits { count: Int = 0, total_seconds: F64 = 0, worst: Duration = 0s }

pub fn Waits.add(edit self, wait: Duration) {
  @count += 1
  @total_seconds += wait.float_seconds()
  @worst = max(@worst, wait)
}

pub fn Waits.mean_seconds(self) -> F64? {
  if @count > 0 { @total_seconds / F64(@count) } else { none }
}

pub data Delays { actual: Waits = Waits {}, plain: Waits = Waits {}, plain_dropped: Int = 0 }

// `wait` is none for a packet that the plain queue would have dropped.
pub fn Delays.add_plain(edit self, wait: Duration?) {
  if wait is some(time) { @plain.add(time) } else { @plain_dropped += 1 }
}
