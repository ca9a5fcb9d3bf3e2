// The rule about the line's speed, stated over any run. This is only here to be proved, and the
// program doesn't call it.
import ./bottleneck { Bottleneck }
import ./pairs { Seat }
import ./reservations { Reservation }

pub type Event =
  | arrival(Seat, List<u8>)
  | wake
  | opening(Text)
  | closing(Text)
  | reserving(Reservation)

// Returns how many bytes leave in the events that happen from one time to another.
pub fn bytes_sent(
  edit bottleneck: Bottleneck,
  events: [(MonotonicTime, Event)],
  from: MonotonicTime,
  to: MonotonicTime,
) -> Int {
  // Sums of times stop growing at the distant future, which is 18,000 years away.
  require from <= to <= MonotonicTime.distant_future() - 1m

  // It's what the line can carry in that time and 2 ms more, plus the packet that's still crossing.
  spec kbit = (old bottleneck).line.speed
  claim (result - 1500) * 8000 <= ((to - from).micros() + 2000) * kbit

  var bytes = 0
  for (now, event) in events {
    // The line is booked for at least as long as the bytes so far take to cross it.
    invariant bytes == 0
      or bytes * 8000 <= ((bottleneck.line.free_at - from).micros() + 2000) * kbit

    if not from <= now <= to { continue }
    match event {
      :arrival(seat, datagram) => bottleneck.arrive(seat, datagram, now)
      :wake => if bottleneck.depart(now) is some(departure) { bytes += departure.packet.cost() }
      :opening(name) => bottleneck.open(name)
      :closing(name) => bottleneck.close(name)
      :reserving(wanted) => _ = bottleneck.reserve(wanted, now)
    }
  }

  bytes
}
