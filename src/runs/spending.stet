// The rule about allowances, stated over any run of the scheduler. This is only here to be proved,
// and the program doesn't call it.
import ../allowance { Allowance }
import ./events { Event, play }
import ../line { Speed }
import ../scheduler { Scheduler }

// What a rate gives in this time, plus one full allowance.
spec fn most_millibits(kbit: Speed, time: Duration) -> Int {
  time.micros() * kbit + max(3000 * 8000, kbit * 100_000)
}

// Returns how many bytes `name` sends from its allowance from one time to another, for as long as
// the attendant neither ends its reservation nor raises it above `kbit`.
pub fn bytes_spent(
  edit scheduler: Scheduler,
  events: [Event],
  name: Str,
  kbit: Speed,
  from: MonotonicTime,
  to: MonotonicTime,
) -> Int {
  require from <= to and 0 < scheduler.reservations.kbit_of(name) <= kbit

  // This holds however the pair pauses or joins again.
  claim result * 8000 <= most_millibits(kbit, to - from)

  var bytes = 0
  for event in events {
    invariant 0 < scheduler.reservations.kbit_of(name) <= kbit
    invariant adds_up(bytes, scheduler.reservations.allowances[name], kbit, from, to)

    spec left = scheduler.reservations.allowances[name]
    match event {
      :reserving(wanted, now) => if from <= now <= to {
        if wanted.name == name and not 0 < wanted.kbit <= kbit { break }
        proof growth_fits(bytes, left, kbit, from, now, to)
        _ = scheduler.reserve(wanted, now)
      }
      :turn(now) => if from <= now <= to {
        proof growth_fits(bytes, left, kbit, from, now, to)
        :sent(departure) = scheduler.step(now) else continue
        if departure.name == name and departure.payment is :allowance {
          bytes += departure.packet.cost()
        }
      }
      else => play(edit scheduler, event)
    }
  }

  bytes
}

// Whether what has been spent and what's left are within the most that there has been so far.
spec fn adds_up(
  spent: Int,
  left: Allowance,
  kbit: Speed,
  from: MonotonicTime,
  to: MonotonicTime,
) -> Bool {
  if spent != 0 {
    left.counted_at >= from
      and spent * 8000 + left.millibits <= most_millibits(kbit, min(left.counted_at, to) - from)
  }
}

// That stays so as the allowance grows.
proof fn growth_fits(
  spent: Int,
  left: Allowance,
  kbit: Speed,
  from: MonotonicTime,
  now: MonotonicTime,
  to: MonotonicTime,
) {
  require from <= now <= to and left.kbit <= kbit and adds_up(spent, left, kbit, from, to)
  claim spent * 8000 + left.millibits_at(now)
    <= most_millibits(kbit, min(max(left.counted_at, now), to) - from)
}
