// The rule about the line's speed, stated over any run. This is only here to be proved, and the
// program doesn't call it.
import ../bottleneck { Bottleneck }
import ../line { Speed }
import ../pairs { Seat }
import ../reservations { Reservation }

pub type Event =
  | arrival(Seat, List<u8>)
  | wake
  | opening(Text)
  | closing(Text)
  | reserving(Reservation)
  | setting_speed(Speed)

// Returns how many bytes leave in the events that happen from one time to another, for as long as
// the attendant doesn't raise the speed above `kbit`. The line may have had any speed before.
pub fn bytes_sent(
  edit bottleneck: Bottleneck,
  events: [(MonotonicTime, Event)],
  kbit: Speed,
  from: MonotonicTime,
  to: MonotonicTime,
) -> Int {
  // Sums of times stop growing at the distant future, which is 18,000 years away.
  require from <= to <= MonotonicTime.distant_future() - 1m
  require bottleneck.line.speed <= kbit

  // It's what the line can carry in that time and 2 ms more, plus the packet that's still crossing.
  claim (result - 1500) * 8000 <= ((to - from).micros() + 2000) * kbit

  var bytes = 0
  for (now, event) in events {
    invariant bottleneck.line.speed <= kbit

    // The line is booked for at least as long as the bytes so far take to cross it.
    invariant bytes == 0
      or bytes * 8000 <= ((bottleneck.line.free_at - from).micros() + 2000) * kbit

    if not from <= now <= to { continue }
    match event {
      :arrival(seat, datagram) => bottleneck.arrive(seat, datagram, now)
      :wake => if bottleneck.depart(now) is some(departure) { bytes += departure.packet.cost() }
      :opening(name) => bottleneck.open(name)
      :closing(name) => bottleneck.close(name)
      :reserving(wanted) => _ = bottleneck.reserve(wanted, now)
      :setting_speed(speed) => {
        if speed > kbit { break }
        _ = bottleneck.set_speed(speed, now)
      }
    }
  }

  bytes
}
