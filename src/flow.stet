// One pair's queue. Packets join it at the back, and only ever leave from the front.
import ./codel { Codel, is_draining }
import ./counts { Counts, DropReason }
import ./excess { Excess }
import ./meter { Meter }
import ./packet { Packet, max_cost, max_memory }
import ./reservations { Rate }
import ./tuning { Interval, Tuning }

// The bytes that each flow is granted in a round. It's enough for any one packet.
pub const turn_size = max_cost

// What a flow may still send: one turn, and what it has saved from earlier ones.
pub type Credit = Int where 0 <= it < turn_size + max_cost

// A packet that costs no more than this is small, as a voice packet is.
const small_cost = 400

// It takes a streak this long to count as a call. That's more than any credit, so a download that
// has just started runs out first.
const call_streak = turn_size + max_cost

type Streak = Int where 0 <= it <= call_streak

// Where a flow stands in a round.
pub data Rank {
  is_call: Bool,
  weight: Int,  // the bytes sent in this round and the last, once its next packet has gone
}

// Calls go ahead of all other flows, whose weights alone say too little: a download that has just
// started, or whose last turn was short, is light. Apart from that, the lighter flow goes first.
pub fn Rank.goes_before(self, other: Rank) -> Bool {
  if @is_call == other.is_call { @weight < other.weight } else { @is_call }
}

// What a packet's time on the line is taken from.
pub type Payment = turn | allowance

pub type Flow {
  pub readonly waiting: Deque<Packet> = Deque(),
  pub readonly held: Size = 0,  // the cost of all that's waiting
  longest: Size = 0,            // the most packets that have waited since memory was last released
  pub readonly counts: Counts = Counts {},
  pub readonly codel: Codel = Codel(),

  // A new flow has no credit until the next round, so leaving and joining again gains nothing.
  pub readonly credit: Credit = 0,
  pub readonly sent_this_round: Credit = 0,
  pub readonly sent_last_round: Credit = 0,

  // The bytes sent in turns since the flow last sent a packet that isn't small, or ran out of
  // credit.
  pub readonly streak: Streak = 0,

  // Nothing here goes by this. It's for src/room.stet.
  pub excess: Excess = Excess(),
}
  // Every packet is counted as delivered, dropped or waiting.
  claim @counts.received
    == @counts.delivered
      + @counts.dropped_early
      + @counts.dropped_for_room
      + @counts.undeliverable
      + @waiting.size

  claim @held == @waiting.into_list().sum(packet => packet.cost())
  claim @sent_this_round + @credit < turn_size + max_cost

pub spec fn Flow.queue(self) -> [Packet] { @waiting.into_list() }

// Whether the queue is `earlier`, less some packets at the front.
pub spec fn Flow.is_rest_of(self, earlier: [Packet]) -> Bool {
  @queue().size <= earlier.size and @queue() == earlier[earlier.size - @queue().size..]
}

// Whether there's a next packet, and it's no part of a burst.
pub spec fn Flow.is_past_burst(self) -> Bool {
  @queue().first() is some(next) and next.arrived_at > @codel.burst.spared_until
}

// Whether this is the flow `was` once a packet has arrived, less any that it has dropped for room.
pub spec fn Flow.has_received(
  self,
  packet: Packet,
  was: Flow,
  reserved: Rate,
  interval: Interval,
) -> Bool {
  is_counted = @counts.received == was.counts.received + 1
    and @counts.delivered == was.counts.delivered
    and @counts.dropped_early == was.counts.dropped_early
    and @counts.undeliverable == was.counts.undeliverable

  // Arriving earns no credit and makes no flow lighter, even after a pause.
  loses_savings = was.held == 0 and packet.cost() > 400
  earns_nothing = @credit == (if loses_savings { min(was.credit, 1500) } else { was.credit })
    and @sent_lately() == was.sent_lately()
    and @streak == was.streak

  @is_rest_of(was.queue() + [packet])
    and is_counted
    and earns_nothing
    and @codel.has_received(packet, was.codel, is_clear: was.held <= 1500, reserved, interval)
}

pub spec fn Flow.is_same_but_for_excess(self, other: Flow) -> Bool {
  identical(self, Flow { ..other, excess: @excess })
}

pub fn Flow.new() -> Flow { Flow {} }

// The credit never grows here, even if the queue was empty. Topping it up, as the usual FQ-CoDel
// does, would reward a pause.
pub fn Flow.push(edit self, take packet: Packet, reserved: Rate, interval: Interval) {
  proved require @held <= max_memory
  claim @queue() == (old self).queue() + [packet]
  claim @has_received(packet, old self, reserved, interval)
  claim Meter.add(packet: packet, reserved: reserved, interval: interval) called

  // One packet isn't a standing queue, however long the other flows keep it waiting for its turn.
  if @held <= max_cost { @codel.mark_clear(packet.arrived_at) }
  @codel.arrive(packet, reserved, interval)

  // Saved credit is only for small packets, or each new download would begin with two turns.
  if @held == 0 and packet.cost() > small_cost { @credit = min(@credit, turn_size) }
  @counts.received += 1
  @held += packet.cost()
  @waiting.push_back(packet)
  @longest = max(@longest, @waiting.size)
}

// Whether the flow has been sending small packets within its share, and has another one next.
pub spec fn Flow.is_call(self) -> Bool {
  @streak == 3000 and @queue().first() is some(next) and next.cost() <= 400
}

// It's none if there's no next packet, or no credit for it.
pub fn Flow.rank(self) -> Rank? {
  claim if result is some(rank) { rank.is_call == @is_call() }

  cost = (try @waiting.first()).cost()
  if cost > @credit { return none }
  Rank { is_call: @streak == call_streak and cost <= small_cost, weight: @sent_lately() + cost }
}

pub fn Flow.sent_lately(self) -> Int { @sent_last_round + @sent_this_round }

// Returns the oldest packet to be sent, or none if it's dropped early. A drop costs no credit.
pub fn Flow.serve(edit self, payment: Payment, tuning: Tuning, now: MonotonicTime) -> Packet? {
  require if payment is :turn { @rank() is not none } else { not @waiting.is_empty() }
  claim @queue() == (old self).queue()[1..]
  claim if result is some(packet) { packet == (old self).queue()[0] }
  claim @credit == old @credit - if payment is :turn { result?.cost() else 0 } else { 0 }
  claim @sent_lately() + @credit == (old self).sent_lately() + old @credit
  claim @streak == match result {
    some(packet) if payment is :turn => if packet.cost() <= 400 {
      min(old @streak + packet.cost(), 3000)
    } else {
      0
    }
    else => old @streak
  }

  // Nothing is dropped early from a burst, or from a flow that keeps within its reserved rate.
  claim if not (old self).is_past_burst() or not old @codel.meter.is_over_rate {
    result is not none
  }

  // A flow that's backed up has a drop coming, unless it has been draining ever since its burst.
  // It loses the packet once that's due, if it's over any reserved rate.
  claim if (old self).is_past_burst()
      and @codel.lateness.is_late((old self).queue()[0], now)
      and @held > 1500 {
    (@codel.clock.next_drop_at is none)
        == ((old @codel.clock.next_drop_at) is none and is_draining((old self).queue()[0], @held))
      and (result is none)
        == ((old @codel.clock.next_drop_at) is some(due_at)
          and now >= due_at
          and old @codel.meter.is_over_rate)
  } else {
    result is not none
  }

  // Once its burst is over, a lower speed makes all that it has waiting late, and nothing else
  // does.
  claim @codel.lateness.target == tuning.target
  claim @codel.lateness.late_until
    == if tuning.target > old @codel.lateness.target and not old @codel.burst.is_open {
      now
    } else {
      old @codel.lateness.late_until
    }

  claim @codel.burst.began_at == old @codel.burst.began_at or @codel.burst.began_at == now
  claim @codel.burst.spared_until >= old @codel.burst.spared_until
  claim if old @codel.burst.is_open { @codel.burst.is_open }
  claim @counts.cut_back() == (old @counts).cut_back() + if result is none { 1 } else { 0 }

  packet = @waiting.pop_front() else never
  @held -= packet.cost()
  if @codel.should_drop(packet, behind: @held, tuning, now) {
    @counts.add_drop(:early)
    return none
  }

  match payment {
    :turn => {
      @credit -= packet.cost()
      @sent_this_round += packet.cost()
      @streak = if packet.cost() <= small_cost {
        min(@streak + packet.cost(), call_streak)
      } else {
        0
      }
    }
    :allowance => @counts.reserved_sent += 1
  }

  @counts.delivered += 1
  packet
}

// `free_at` is when the line will have finished the packet that it's carrying.
pub fn Flow.change_interval(
  edit self,
  from: Interval,
  to: Interval,
  now: MonotonicTime,
  free_at: MonotonicTime,
) {
  @codel.rescale(from, to, pivot: max(now, free_at))
}

pub fn Flow.drop_oldest(edit self, reason: DropReason) {
  require not @waiting.is_empty()
  claim @queue() == (old self).queue()[1..]

  packet = @waiting.pop_front() else never
  @held -= packet.cost()
  @counts.add_drop(reason)
}

pub fn Flow.count_too_large(edit self) {
  @counts.received += 1
  @counts.add_drop(:undeliverable)
}

pub fn Flow.count_unsent(edit self) {
  @counts.delivered -= 1
  @counts.add_drop(:undeliverable)
}

// A download carries over credit that was too little for its next packet, so a round can be nearly
// twice the usual length. A flow with nothing waiting may save as much, to last through that round.
pub fn Flow.start_round(edit self) {
  require @rank() is none
  claim @credit == 1500 + if @held == 0 { min(old @credit, 1499) } else { old @credit }
  claim @streak == if @held == 0 { old @streak } else { 0 }
  claim @sent_lately() == old @sent_this_round
  claim @codel == old @codel

  @credit = turn_size + min(@credit, max_cost - 1)
  if @held > 0 { @streak = 0 }
  @sent_last_round = @sent_this_round
  @sent_this_round = 0
}

// Shrinking copies the queue, and so does growing again, so this leaves one that's still long.
pub fn Flow.release_spare_memory(edit self) {
  claim @queue() == (old self).queue() and @counts == old @counts and @codel == old @codel
  claim @credit == old @credit and @sent_lately() == (old self).sent_lately()
  claim @streak == old @streak

  if @waiting.size >= @longest / 4 { return }
  @waiting.shrink_to_fit()
  @longest = @waiting.size
}
