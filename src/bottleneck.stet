// The queues and the line together. Nothing here waits or reads a clock.
import ./counts { Counts }
import ./delays { Delays, Waits }
import ./flow { turn_size }
import ./line { Line, Speed, crossing_time }
import ./line_time { LineTime }
import ./packet { Datagram, Memory, Packet }
import ./pairs { Seat }
import ./plain_queue { PlainQueue }
import ./reservations { Rate, Refusal, Reservation, Reservations }
import ./scheduler { Departure, Scheduler }
import ./tuning { RoundTrip, tuning_for }

// Flows only remember two rounds.
const most_unused_bytes = 2 * turn_size

pub type Bottleneck {
  pub readonly line: Line,
  pub readonly round_trip: RoundTrip,
  pub readonly scheduler: Scheduler,
  pub readonly ended: Counts = Counts {},  // for all the pairs that are over

  // The idle time that hasn't yet ended a round.
  unused: LineTime = LineTime(),

  plain_queue: PlainQueue,
  pub readonly delays: Map<Text, Delays> = Map(),  // for each open flow that has had a packet
  pub readonly all_delays: Delays = Delays {},     // since the relay started
}
  // No delays outlive their pair, for the next one with that name to inherit.
  claim every name, _ in @delays { @scheduler.flows.has(name) }

  // Whatever was waiting when a pair ended is counted as dropped.
  claim @ended.unsettled() == 0

  // No pause is worth more than two rounds.
  claim @unused.millibits <= 3000 * 8000

  // The reservations are limited by this line's speed.
  claim @scheduler.reservations.line_speed == @line.speed

  // The plain queue and the early drops go by it too.
  claim @plain_queue.line.speed == @line.speed
  claim @scheduler.tuning == tuning_for(@line.speed, @round_trip)

  // Nothing that callers do changes the speed or a rate.
  claim every method except [set_speed] { @line.speed == old @line.speed }
  claim every method except [reserve] {
    every name: Text {
      @scheduler.reservations.kbit_of(name) == (old @scheduler).reservations.kbit_of(name)
    }
  }

pub fn Bottleneck.new(speed: Speed, memory: Memory, round_trip: RoundTrip) -> Bottleneck {
  claim result.line.speed == speed and result.scheduler.memory == memory
  claim result.scheduler.tuning.interval == round_trip + crossing_time(speed, 1500) * 2

  Bottleneck {
    line: Line(speed),
    round_trip,
    scheduler: Scheduler(speed, memory, tuning_for(speed, round_trip)),
    plain_queue: PlainQueue(speed, memory),
  }
}

// Sets the line's speed, or returns why it can't.
pub fn Bottleneck.set_speed(edit self, speed: Speed, now: MonotonicTime) -> Refusal? {
  // It's only refused if the reservations would be over three quarters of it.
  claim (result is none) == ((old @scheduler).reservations.total_kbit() * 4 <= speed * 3)
  claim if result is none { @line.speed == speed }
  claim if result is not none or speed == old @line.speed { identical(self, old self) }

  // The packet that's on the line keeps its time, and so do the plain queue's.
  claim @line.free_at == old @line.free_at
  claim @plain_queue.line.free_at == old @plain_queue.line.free_at
  claim @round_trip == old @round_trip and @scheduler.memory == old @scheduler.memory

  // Every pair keeps its packets, in their order, and its counts, delays, turn and allowance.
  claim every name, was in (old @scheduler).flows {
    @scheduler.flows.get(name) is some(flow)
      and flow.queue() == was.queue()
      and flow.counts == was.counts
      and flow.credit == was.credit
      and flow.sent_lately() == was.sent_lately()
      and flow.streak == was.streak
  }

  claim identical(@scheduler.reservations.allowances, old @scheduler.reservations.allowances)
  claim @ended == old @ended
  claim identical(@delays, old @delays) and identical(@all_delays, old @all_delays)

  // A pause keeps what it has been worth so far.
  claim @unused_at(now) == (old self).unused_at(now)

  if speed == @line.speed { return none }
  unused = @unused_at(now)
  tuning = tuning_for(speed, @round_trip)
  if @scheduler.set_speed(speed, tuning, now, @line.free_at) is some(refusal) { return refusal }

  @unused = unused
  @line.set_speed(speed)
  @plain_queue.set_speed(speed)
  none
}

pub fn Bottleneck.reserve(edit self, wanted: Reservation, now: MonotonicTime) -> Refusal? {
  @scheduler.reserve(wanted, now)
}

pub fn Bottleneck.reservations(self) -> Reservations { @scheduler.reservations }

pub fn Bottleneck.open(edit self, name: Str) {
  // A new pair starts with nothing, whoever had its name before.
  claim if not (old @scheduler).flows.has(name) {
    @scheduler.flows[name].counts == Counts {}
      and @scheduler.flows[name].credit == 0
      and not @delays.has(name)
  }

  @scheduler.open(name)
}

pub fn Bottleneck.close(edit self, name: Str) {
  claim not @scheduler.flows.has(name)

  // The total keeps the pair's counts.
  claim (old @scheduler).flows.get(name) is some(flow)
    and @ended.received == old @ended.received + flow.counts.received
    and @ended.delivered == old @ended.delivered + flow.counts.delivered
    and @ended.dropped_early == old @ended.dropped_early + flow.counts.dropped_early
    and @ended.dropped_for_room == old @ended.dropped_for_room + flow.counts.dropped_for_room
    and @ended.reserved_sent == old @ended.reserved_sent + flow.counts.reserved_sent

  @ended = @ended.plus(@scheduler.close(name))
  @delays.swap_remove(name)
}

pub fn Bottleneck.arrive(edit self, to: Seat, take bytes: List<u8>, now: MonotonicTime) {
  // It's counted once, for its own pair, even if it's too large.
  claim every name, was in (old @scheduler).flows {
    @scheduler.flows.get(name) is some(flow)
      and flow.counts.received == was.counts.received + if name == to.name { 1 } else { 0 }
      and flow.counts.delivered == was.counts.delivered
  }

  // Nobody gains credit or looks lighter, unless the idle line could have carried a full packet.
  claim if old @scheduler.held > 0 or (old self).unused_at(now).millibits < 1500 * 8000 {
    every name, was in (old @scheduler).flows {
      @scheduler.flows.get(name) is some(flow)
        and (flow.credit == was.credit or name == to.name and flow.credit == 1500 < was.credit)
        and flow.sent_lately() == was.sent_lately()
        and flow.streak == was.streak
    }
  }

  // If it isn't too large, it's queued just as it came.
  claim Scheduler.add.calls.size == if (old bytes).size <= 1472 { 1 } else { 0 }
  claim before Scheduler.add(_, name, queued) {
    name == to.name
      and queued.to == to.side
      and queued.datagram == old bytes
      and queued.arrived_at == now
      and (old @scheduler).flows.get(name)?.held == queued.ahead
  }

  datagram = Datagram.of(bytes) else return @scheduler.count_too_large(to.name)
  if @scheduler.held == 0 { @end_idle_rounds(now) }
  packet = Packet { datagram, to: to.side, arrived_at: now, ahead: @scheduler.held_by(to.name) }
  plain_wait = @plain_queue.arrive(packet.cost(), now)
  @delays.get_or_insert(to.name, Delays {}).add_plain(plain_wait)
  @all_delays.add_plain(plain_wait)
  @scheduler.add(to.name, packet)
}

// Idle time counts as if a download had used it, so a round ends for each turn's worth. Otherwise a
// call that had the line to itself would look heavy.
fn Bottleneck.end_idle_rounds(edit self, now: MonotonicTime) {
  require @scheduler.held == 0
  claim if (old self).unused_at(now).millibits < 1500 * 8000 {
    identical(@scheduler, old @scheduler)
  }

  @unused = @unused_at(now)
  while @unused.bytes() >= turn_size {
    @unused.spend(turn_size)
    @scheduler.end_idle_round()
  }
}

fn Bottleneck.unused_at(self, now: MonotonicTime) -> LineTime {
  // While nothing waits, it grows at the line's speed, from 2 ms after the line is free.
  spec idle = max((now - max(@line.free_at + 2ms, @unused.counted_at)).micros(), 0)
  claim result.millibits == min(
    @unused.millibits + if @scheduler.held == 0 { idle * @line.speed } else { 0 },
    3000 * 8000,
  )

  idle_from = if @scheduler.held == 0 { @line.idle_from() } else { now }
  @unused.counted_until(now, @line.speed, most_unused_bytes, from: idle_from)
}

// Takes the packet that should be sent now, if there is one.
pub fn Bottleneck.depart(edit self, now: MonotonicTime) -> Departure? {
  // The line is never left idle while a packet waits, and is never given two packets at once.
  claim (result is not none) == (now >= old @line.free_at and old @scheduler.held > 0)
  claim @line.speed == old @line.speed
  claim @line.free_at == match result {
    some(departure) =>
      max(old @line.free_at, now - 2ms) + crossing_time(@line.speed, departure.packet.cost())
    none => old @line.free_at
  }

  // Anyone can wake the relay, so that changes nothing by itself.
  claim if result is none { identical(self, old self) }

  // A pair's count of deliveries goes up exactly when one of its packets is returned.
  claim every name, was in (old @scheduler).flows {
    @scheduler.flows.get(name) is some(flow)
      and flow.counts.delivered == was.counts.delivered + if result?.name == name { 1 } else { 0 }
      and flow.counts.received == was.counts.received
  }

  // That packet is the one that the scheduler chose.
  claim before Scheduler.step(_, at) { at == now }
  claim if result is some(departure) {
    last Scheduler.step returned :sent(chosen) and chosen == departure
  }

  // Only its wait is recorded, and in full.
  claim before Waits.add(_, recorded) {
    last Scheduler.step returned :sent(chosen) and recorded == now - chosen.packet.arrived_at
  }

  if not @line.is_free(now) { return none }
  loop {
    invariant @scheduler.held > 0 or identical(@scheduler, old @scheduler)
    invariant every name, was in (old @scheduler).flows {
      @scheduler.flows.get(name) is some(flow)
        and flow.counts.delivered == was.counts.delivered
        and flow.counts.received == was.counts.received
    }

    match @scheduler.step(now) {
      :sent(departure) => {
        @line.carry(departure.packet.cost(), now)
        wait = now - departure.packet.arrived_at
        @delays.get_or_insert(departure.name, Delays {}).actual.add(wait)
        @all_delays.actual.add(wait)
        return departure
      }
      :dropped => {}
      :idle => return none
    }
  }
}

// Corrects the counts when the system won't send a packet that `depart` has just returned.
pub fn Bottleneck.count_unsent(edit self, name: Str) {
  claim (old @scheduler).flows.get(name) is some(was)
    and @scheduler.flows[name].counts.delivered == was.counts.delivered - 1
    and @scheduler.flows[name].counts.undeliverable == was.counts.undeliverable + 1

  @scheduler.count_unsent(name)
}

// When to call `depart` again, or none if nothing is waiting.
pub fn Bottleneck.next_departure_at(self) -> MonotonicTime? {
  claim if result is some(due) { due == @line.free_at } else { @scheduler.held == 0 }

  if @scheduler.held > 0 { @line.free_at } else { none }
}

pub fn Bottleneck.release_spare_memory(edit self) { @scheduler.release_spare_memory() }

pub data Row { name: Text, counts: Counts, waiting: Int, delays: Delays, reserved_kbit: Rate }

// Returns a row for each open pair, and then their total with the pairs that have ended. The
// brackets keep the last row from being mistaken for a pair.
pub fn Bottleneck.report_rows(self) -> List<Row> {
  // In every row, each packet is delivered, dropped or waiting.
  claim every row in result { row.counts.unsettled() == row.waiting }
  claim result.size == @scheduler.flows.size + 1

  var rows = List<Row>()
  var total = Row {
    name: "(all)",
    counts: @ended,
    waiting: 0,
    delays: @all_delays,
    reserved_kbit: @scheduler.reservations.total_kbit(),
  }

  for name, flow in @scheduler.flows {
    // The total can't overflow, since each waiting packet holds some of the memory.
    invariant total.waiting + _rest.entry_list().sum(each => each.value.held) <= @scheduler.held

    delays = @delays.get(name) else Delays {}
    reserved_kbit = @scheduler.reservations.kbit_of(name)
    rows.push(Row { name, counts: flow.counts, waiting: flow.waiting.size, delays, reserved_kbit })
    total.counts = total.counts.plus(flow.counts)
    total.waiting += flow.waiting.size
  }

  rows.sort_by(row => row.name[..])
  rows.push(total)
  rows
}
