// The queues and the line together. Nothing here waits or reads a clock.
import ./codel { RoundTrip, tuning_for }
import ./counts { Counts }
import ./line { Line, Speed }
import ./packet { Datagram, Memory, Packet }
import ./pairs { Seat }
import ./scheduler { Departure, Scheduler }

pub type Bottleneck {
  pub readonly line: Line,
  pub readonly scheduler: Scheduler,
  pub readonly ended: Counts = Counts {},  // for all the pairs that are over
}

pub fn Bottleneck.new(speed: Speed, memory: Memory, round_trip: RoundTrip) -> Bottleneck {
  Bottleneck { line: Line(speed), scheduler: Scheduler(memory, tuning_for(speed, round_trip)) }
}

pub fn Bottleneck.open(edit self, name: Str) { @scheduler.open(name) }

pub fn Bottleneck.close(edit self, name: Str) { @ended = @ended.plus(@scheduler.close(name)) }

pub fn Bottleneck.arrive(edit self, to: Seat, take bytes: List<u8>, now: MonotonicTime) {
  datagram = Datagram.of(bytes) else return @scheduler.count_too_large(to.name)
  @scheduler.add(to.name, Packet { datagram, to: to.side, arrived_at: now })
}

// Takes the packet that should be sent now, if there is one.
pub fn Bottleneck.depart(edit self, now: MonotonicTime) -> Departure? {
  if not @line.is_free(now) { return none }
  loop {
    match @scheduler.step(now) {
      :sent(departure) => {
        @line.carry(departure.packet.cost(), now)
        return departure
      }
      :dropped => {}
      :idle => return none
    }
  }
}

// Corrects the counts when the system won't send a packet that `depart` has just returned.
pub fn Bottleneck.count_unsent(edit self, name: Str) { @scheduler.count_unsent(name) }

// When to call `depart` again, or none if nothing is waiting.
pub fn Bottleneck.next_departure_at(self) -> MonotonicTime? {
  if @scheduler.held > 0 { @line.free_at } else { none }
}

pub fn Bottleneck.release_spare_memory(edit self) { @scheduler.release_spare_memory() }
