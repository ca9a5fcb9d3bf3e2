// The bytes that one reservation may send ahead of the turns. They grow at the reserved rate.
import ./line { Speed, millibits_in_a_byte }
import ./packet { Cost }

// An allowance holds this many bytes or this much time's worth, whichever is more.
const ceiling_bytes = 3000
const ceiling_time = 100ms

fn ceiling(kbit: Speed) -> Size {
  max(ceiling_bytes * millibits_in_a_byte, kbit * ceiling_time.micros())
}

pub type Allowance {
  pub readonly kbit: Speed,
  pub readonly millibits: Size = 0,  // what it held at `counted_at`
  pub readonly counted_at: MonotonicTime,
}
  claim @millibits <= max(3000 * 8000, @kbit * 100_000)

pub fn Allowance.new(kbit: Speed, now: MonotonicTime) -> Allowance {
  claim result.kbit == kbit and result.millibits_at(now) == 0

  Allowance { kbit, counted_at: now }
}

pub fn Allowance.full(kbit: Speed, now: MonotonicTime) -> Allowance {
  Allowance { kbit, millibits: ceiling(kbit), counted_at: now }
}

pub fn Allowance.millibits_at(self, now: MonotonicTime) -> Size {
  // It grows steadily, up to 3,000 bytes or a tenth of a second's worth.
  claim result == min(
    @millibits + max((now - @counted_at).micros(), 0) * @kbit,
    max(3000 * 8000, @kbit * 100_000),
  )

  // At the highest rate, a few idle months would overflow an Int.
  grown = i128(max(now - @counted_at, 0s).micros()) * @kbit
  Int(min(grown + @millibits, ceiling(@kbit)))
}

pub fn Allowance.covers(self, cost: Cost, now: MonotonicTime) -> Bool {
  claim result == (cost * 8000 <= @millibits_at(now))

  cost * millibits_in_a_byte <= @millibits_at(now)
}

pub fn Allowance.spend(edit self, cost: Cost, now: MonotonicTime) {
  require @covers(cost, now)
  claim @millibits_at(now) == (old self).millibits_at(now) - cost * 8000

  @count_up_to(now)
  @millibits -= cost * millibits_in_a_byte
}

pub fn Allowance.change_rate(edit self, kbit: Speed, now: MonotonicTime) {
  // What has grown at the old rate is kept, cut to the new ceiling.
  claim @kbit == kbit
  claim @millibits_at(now) == min((old self).millibits_at(now), max(3000 * 8000, kbit * 100_000))

  @count_up_to(now)
  @millibits = min(@millibits, ceiling(kbit))
  @kbit = kbit
}

// `now` can be before `counted_at`, if the attendant acted while the relay was held up in a send.
// Going back to it would give that time's bytes twice.
fn Allowance.count_up_to(edit self, now: MonotonicTime) {
  @millibits = @millibits_at(now)
  @counted_at = max(@counted_at, now)
}
