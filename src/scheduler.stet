// Decides whose packet goes next.
//
// The flows share the line in rounds, as in deficit round robin. In each round every flow is
// granted the same number of bytes, and the round ends when no flow has credit for its next packet.
// Within a round calls go first, and then the lightest flow. That changes when a flow sends, but
// not how much.
//
// A packet that its reservation's allowance covers goes before all of that, and is no part of a
// round.
import ./counts { Counts }
import ./excess { Excess }
import ./flow { Flow, Payment, Rank }
import ./line { Speed }
import ./line_time { LineTime }
import ./packet { Memory, Packet }
import ./reservations { Refusal, Reservation, Reservations }
import ./room
import ./tuning { Tuning }

// Each flow is kept under its pair's name.
pub type Scheduler {
  pub readonly memory: Memory,
  pub readonly tuning: Tuning,
  pub readonly reservations: Reservations,
  pub readonly flows: Map<Text, Flow> = Map(),
  pub readonly held: Size = 0,

  // The line's time that hasn't yet been taken off the flows' excess.
  unshared: LineTime = LineTime(),
}
  claim @held == @flows.values().sum(flow => flow.held)
  claim @held <= @memory

  // A rate stands until it's reserved again. Arriving, leaving and joining touch no allowance.
  claim every method except [reserve] {
    every name: Text {
      @reservations.kbit_of(name) == (old @reservations).kbit_of(name)
    }
  }

  claim every method except [reserve, set_speed, step] {
    identical(@reservations, old @reservations)
  }

pub fn Scheduler.new(speed: Speed, memory: Memory, tuning: Tuning) -> Scheduler {
  Scheduler { memory, tuning, reservations: Reservations(speed) }
}

pub fn Scheduler.reserve(edit self, wanted: Reservation, now: MonotonicTime) -> Refusal? {
  // It moves no packet, and changes nobody's turn.
  claim identical(@flows, old @flows)

  @reservations.reserve(wanted, now)
}

pub fn Scheduler.set_speed(
  edit self,
  speed: Speed,
  tuning: Tuning,
  now: MonotonicTime,
  free_at: MonotonicTime,
) -> Refusal? {
  claim if result is not none { identical(self, old self) }
  claim identical(@reservations.allowances, old @reservations.allowances)

  // It moves no packet, and changes nobody's counts or turn.
  claim @flows.size == (old @flows).size
  claim every name, was in old @flows {
    @flows.get(name) is some(flow)
      and flow.queue() == was.queue()
      and flow.counts == was.counts
      and flow.credit == was.credit
      and flow.sent_lately() == was.sent_lately()
      and flow.streak == was.streak
      and flow.excess == was.excess
      and flow.codel.clock.drops == was.codel.clock.drops
      and (flow.codel.clock.next_drop_at is none) == (was.codel.clock.next_drop_at is none)
  }

  // It neither cuts a burst that's waiting, nor makes a burst of packets that came after one.
  claim every name, was in old @flows {
    @flows[name].codel.burst == was.codel.burst and @flows[name].codel.meter == was.codel.meter
  }

  old_speed = @reservations.line_speed
  if @reservations.set_line_speed(speed) is some(refusal) { return refusal }

  room.change_speed(edit @unshared, old_speed, speed, now)
  for _, edit flow in @flows {
    flow.change_interval(@tuning.interval, tuning.interval, now, free_at)
  }

  @tuning = tuning
  none
}

pub fn Scheduler.open(edit self, name: Str) {
  if not @flows.has(name) { @flows[name] = Flow() }
}

fn open_flow(flows: Map<Text, Flow>, name: Str) -> edit Flow {
  flows.get(name) else panic("a pair's flow is open for as long as the pair lasts")
}

pub fn Scheduler.held_by(self, name: Str) -> Size { open_flow(@flows, name).held }

// Drops whatever the flow has waiting, and returns its final counts.
pub fn Scheduler.close(edit self, name: Str) -> Counts {
  claim (old @flows).get(name) is some(open)
    and result == Counts { ..open.counts, undeliverable: result.undeliverable }
    and result.unsettled() == 0

  var flow = @flows.swap_remove(name) else panic("only an open flow is closed")
  @held -= flow.held
  while not flow.waiting.is_empty() { flow.drop_oldest(:undeliverable) }
  flow.counts
}

// Queues a packet, and has src/room.stet make room for it.
pub fn Scheduler.add(edit self, name: Str, take packet: Packet) {
  // The packet joins the back of its own flow's queue, and is counted there.
  claim (old @flows).get(name) is some(was)
    and @flows.get(name) is some(flow)
    and flow.has_received(packet, was, @reservations.kbit_of(name), @tuning.interval)

  // That flow's excess grows by just this packet, once the line's time has been shared out.
  claim Excess.add(cost: packet.cost()) called
  claim packet.cost()
    <= @flows[name].excess.bytes
    <= (old @flows)[name].excess.bytes + packet.cost()

  // The packet is set against its own name's rate.
  claim before Flow.push(_, queued, reserved, interval) {
    queued == packet
      and reserved == (old @reservations).kbit_of(name)
      and interval == old @tuning.interval
  }

  // The other flows only make room for it.
  claim every other, was in old @flows {
    @flows.has(other)
      and if other != name {
        room.has_only_made_room(@flows[other], was)
          and @flows[other].excess.bytes <= was.excess.bytes
      }
  }

  // Only the rule for room drops anything, so a flow that fits in memory loses nothing.
  claim never uses Counts.add_drop except [room.make_room]
  claim every other, was in old @flows {
    wanted = was.held + if other == name { packet.cost() } else { 0 }
    if old @held + packet.cost() <= @memory or wanted <= @memory / (old @flows).size {
      @flows[other].held == wanted and @flows[other].counts.cut_back() == was.counts.cut_back()
    }
  }

  room.share_out(edit @flows, edit @unshared, @reservations.line_speed, packet.arrived_at)
  edit flow = open_flow(edit @flows, name)
  @held += packet.cost()
  flow.excess.add(packet.cost())
  flow.push(packet, @reservations.kbit_of(name), @tuning.interval)
  room.make_room(edit @flows, edit @held, @memory)
}

pub fn Scheduler.count_too_large(edit self, name: Str) {
  open_flow(edit @flows, name).count_too_large()
}

pub fn Scheduler.count_unsent(edit self, name: Str) { open_flow(edit @flows, name).count_unsent() }

// Call this now and then, or each flow would keep room for the longest queue that it ever had.
pub fn Scheduler.release_spare_memory(edit self) {
  for _, edit flow in @flows { flow.release_spare_memory() }
}

// Ends a round while nothing is waiting, so that an idle line forgets who was heavy.
pub fn Scheduler.end_idle_round(edit self) {
  require @held == 0

  // Every flow gets one turn, beside less than one that it has saved. None becomes a call.
  claim every name, flow in old @flows {
    @flows.has(name)
      and @flows[name].credit == 1500 + min(flow.credit, 1499)
      and @flows[name].streak == flow.streak
      and @flows[name].sent_lately() == flow.sent_this_round
      and @flows[name].counts == flow.counts
      and @flows[name].codel == flow.codel
  }

  for _, edit flow in @flows { flow.start_round() }
}

pub data Departure { name: Text, packet: Packet, payment: Payment }

pub type Step = sent(Departure) | dropped | idle

pub spec fn Step.bytes_from(self, name: Str) -> Int {
  if self is :sent(departure) and departure.name == name { departure.packet.cost() } else { 0 }
}

pub spec fn Step.bytes_paid(self, name: Str, payment: Payment) -> Int {
  if self is :sent(departure) and departure.payment == payment { @bytes_from(name) } else { 0 }
}

// Whether this name has a packet waiting, and an allowance that's enough for the oldest.
pub spec fn Scheduler.is_covered(self, name: Str, now: MonotonicTime) -> Bool {
  @flows.get(name) is some(flow)
    and flow.queue().first() is some(next)
    and @reservations.allowances.get(name) is some(allowance)
    and next.cost() * 8000 <= allowance.millibits_at(now)
}

// Whether this name is covered, and no other that's covered arrived sooner. Ties go by name.
pub spec fn Scheduler.is_first_covered(self, name: Str, now: MonotonicTime) -> Bool {
  @is_covered(name, now) and every other, flow in @flows {
    if @is_covered(other, now) {
      (@flows[name].queue()[0].arrived_at, name) <= (flow.queue()[0].arrived_at, other[..])
    }
  }
}

// Sends or drops one packet.
pub fn Scheduler.step(edit self, now: MonotonicTime) -> Step {
  claim (result is :idle) == (old @held == 0)
  claim if result is :idle { identical(self, old self) }
  claim if result is :dropped { 0 < @held < old @held }

  // What's sent is the oldest packet of its flow, and nothing is reordered.
  claim if result is :sent(departure) {
    (old @flows)[departure.name].queue() == [departure.packet] + @flows[departure.name].queue()
  }

  claim every name, flow in old @flows {
    @flows.has(name) and @flows[name].is_rest_of(flow.queue())
  }

  // What's sent is counted as delivered, and anything else that leaves as dropped early.
  claim every name, flow in old @flows {
    counts = @flows[name].counts
    counts.delivered == flow.counts.delivered + if result.bytes_from(name) > 0 { 1 } else { 0 }
      and counts.reserved_sent
        == flow.counts.reserved_sent + if result.bytes_paid(name, :allowance) > 0 { 1 } else { 0 }
      and counts.received == flow.counts.received
      and counts.dropped_for_room == flow.counts.dropped_for_room
      and counts.undeliverable == flow.counts.undeliverable
  }

  // A covered packet is never passed over for one that isn't, or for a later one.
  claim if result is :sent(departure) {
    match departure.payment {
      :allowance => (old self).is_first_covered(departure.name, now)
      :turn => every name, _ in old @flows { not (old self).is_covered(name, now) }
    }
  }

  // Its own allowance pays just its cost. A drop costs no allowance, and nor does a turn.
  claim every name, allowance in old @reservations.allowances {
    paid = result.bytes_paid(name, :allowance)
    @reservations.allowances.get(name) is some(left)
      and if paid == 0 {
        left == allowance
      } else {
        left.kbit == allowance.kbit
          and left.counted_at == max(allowance.counted_at, now)
          and left.millibits == allowance.millibits_at(now) - paid * 8000
      }
  }

  // It takes nothing from a turn, ends no round and makes no flow heavier.
  claim if result is :sent(departure) and departure.payment is :allowance {
    every name, flow in old @flows {
      @flows[name].credit == flow.credit
        and @flows[name].sent_lately() == flow.sent_lately()
        and @flows[name].streak == flow.streak
    }
  }

  // In turns, a call that has credit for its next packet is only passed over for another call.
  // Among calls, and among the rest, no flow that has credit is passed over for a heavier one.
  claim if result is :sent(departure) and departure.payment is :turn {
    sender = (old @flows)[departure.name]
    is_call = sender.is_call() and departure.packet.cost() <= sender.credit
    every name, flow in @flows {
      if name != departure.name
          and flow.queue().first() is some(next)
          and next.cost() <= flow.credit {
        if is_call == flow.is_call() {
          @flows[departure.name].sent_lately() <= flow.sent_lately() + next.cost()
        } else {
          is_call
        }
      }
    }
  }

  // No round ends while a call has credit for its next packet, so it stays a call until it's
  // served.
  claim every name, flow in old @flows {
    if flow.is_call() and flow.queue()[0].cost() <= flow.credit { @flows[name].streak == 3000 }
  }

  // Counting what's spent in turns, no flow gains more credit than any that has a packet waiting.
  claim every name, flow in old @flows {
    every other, other_flow in old @flows {
      if other_flow.held > 0 {
        @flows[name].credit + result.bytes_paid(name, :turn) - flow.credit
          <= @flows[other].credit + result.bytes_paid(other, :turn) - other_flow.credit
      }
    }
  }

  // It ends no burst.
  claim every name, flow in old @flows {
    @flows[name].codel.burst.spared_until >= flow.codel.burst.spared_until
      and if flow.codel.burst.is_open { @flows[name].codel.burst.is_open }
  }

  // A flow loses nothing while the packet at its front is part of a burst, or while it keeps within
  // its reserved rate.
  claim every name, flow in old @flows {
    if not flow.is_past_burst() or not flow.codel.meter.is_over_rate {
      @flows[name].counts.cut_back() == flow.counts.cut_back()
    }
  }

  claim every name, flow in old @flows {
    @flows[name].codel.burst.began_at == flow.codel.burst.began_at
      or @flows[name].codel.burst.began_at == now
  }

  claim before Flow.serve(_, _, tuning, served_at) { tuning == old @tuning and served_at == now }

  if @held == 0 { return :idle }
  covered = @first_covered(now)
  payment: Payment = if covered is none { :turn } else { :allowance }
  name = covered else next_in_round(@flows) else {
    for _, edit flow in @flows { flow.start_round() }

    // A turn is enough for any packet.
    prove any _, flow in @flows { flow.held > 0 }
    prove every _, flow in @flows {
      if flow.held > 0 { flow.rank() is not none }
    }

    next_in_round(@flows) else never
  }

  // This is a turn or nothing.
  spec granted = @flows[name].credit - (old @flows)[name].credit

  // This is why the step is fair: every waiting flow has just gained the same.
  prove every other, was in old @flows {
    gained = @flows[other].credit - was.credit
    gained <= granted and if was.held > 0 { gained == granted }
  }

  edit flow = open_flow(edit @flows, name)
  held_before = flow.held
  served = flow.serve(payment, @tuning, now)
  @held -= held_before - flow.held
  packet = served else return :dropped
  if payment is :allowance {
    @reservations.spend(name, packet.cost(), now)
    flow.excess.reduce(packet.cost())
  }

  :sent(Departure { name, packet, payment })
}

// Of the flows whose allowances cover their next packets, finds the one that has waited longest.
fn Scheduler.first_covered(self, now: MonotonicTime) -> Text? {
  claim (result is none) == every name, _ in @flows { not @is_covered(name, now) }
  claim if result is some(name) { @is_first_covered(name, now) }

  var best: (MonotonicTime, Str)? = none
  for name, allowance in @reservations.allowances {
    invariant if best is some((arrived_at, leader)) {
      @is_covered(leader, now) and @flows[leader].queue()[0].arrived_at == arrived_at
    }

    invariant every seen, flow in @flows {
      if not _rest.has(seen) and @is_covered(seen, now) {
        best is some(so_far) and so_far <= (flow.queue()[0].arrived_at, seen[..])
      }
    }

    next = @flows.get(name)?.waiting.first() else continue
    if not allowance.covers(next.cost(), now) { continue }
    place = (next.arrived_at, name[..])
    if best is some(so_far) and so_far < place { continue }
    best = place
  }

  (try best).1
}

spec fn is_next_in_round(flows: Map<Text, Flow>, name: Str) -> Bool {
  flows.has(name) and flows[name].rank() is some(best) and every _, flow in flows {
    if flow.rank() is some(rank) {
      if rank.is_call == best.is_call { best.weight <= rank.weight } else { best.is_call }
    }
  }
}

// Of the flows that have credit for their next packets, finds the one whose rank goes first.
fn next_in_round(flows: Map<Text, Flow>) -> Text? {
  claim (result is none) == every _, flow in flows { flow.rank() is none }
  claim if result is some(name) { is_next_in_round(flows, name) }

  var best: (Rank, Str)? = none
  for name, flow in flows {
    invariant if best is some((so_far, leader)) {
      flows.has(leader) and flows[leader].rank() == so_far
    }

    invariant every seen, other in flows {
      if not _rest.has(seen) and other.rank() is some(rank) {
        best is some((so_far, _)) and not rank.goes_before(so_far)
      }
    }

    rank = flow.rank() else continue
    if best is some((so_far, _)) and not rank.goes_before(so_far) { continue }
    best = (rank, name[..])
  }

  (try best).1
}
