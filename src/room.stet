// Decides who loses a packet when memory overflows.
//
// It's one of the flows that hold more than an equal share of the memory: the one with the greatest
// demand, which counts both what it holds and its excess over a share of the line.
import ./counts { Counts }
import ./flow { Flow }
import ./line { Speed }
import ./line_time { LineTime }
import ./packet { Memory, max_cost }

// This is far more than it takes to clear every pair's excess, so it only keeps the count in range.
const most_unshared_bytes = 1 << 30

// Counts the line's time so far at the speed that it had.
pub fn change_speed(edit unshared: LineTime, from: Speed, to: Speed, now: MonotonicTime) {
  unshared = unshared.counted_until(now, from, most_unshared_bytes)

  // Unlike idle time, this is shared out in whole microseconds of the current speed. The remainder
  // is under 125 bytes, but keeping it could change who loses a packet.
  unshared.round_down(to)
}

// Takes the line's time off the flows' excess, in equal parts among those that have any. Rounds are
// no measure of that, since a download whose packets find no room misses its turns.
pub fn share_out(
  edit flows: Map<Text, Flow>,
  edit unshared: LineTime,
  speed: Speed,
  now: MonotonicTime,
) {
  // It changes nothing else, and no excess grows.
  claim flows.size == (old flows).size
  claim flows.values().sum(flow => flow.held) == (old flows).values().sum(flow => flow.held)
  claim every name, was in old flows {
    flows.get(name) is some(flow)
      and flow.excess.bytes <= was.excess.bytes
      and flow.is_same_but_for_excess(was)
  }

  bytes = unshared.counted_until(now, speed, most_unshared_bytes).bytes()

  // This visits every flow, so it isn't done for each small packet.
  if bytes < max_cost { return }
  unshared = LineTime.starting_at(now)
  senders = flows.count((_, flow) => flow.excess.bytes > 0)
  if senders == 0 { return }
  for _, edit flow in flows { flow.excess.reduce(bytes / senders) }
}

// Whether a flow's queue, counts, turn and early drops are as they were, but for any of its oldest
// packets that it has dropped for room.
pub spec fn has_only_made_room(flow: Flow, was: Flow) -> Bool {
  flow.is_rest_of(was.queue())
    and flow.counts == Counts { ..was.counts, dropped_for_room: flow.counts.dropped_for_room }
    and flow.credit == was.credit
    and flow.sent_lately() == was.sent_lately()
    and flow.streak == was.streak
    and flow.codel == was.codel
}

// Drops the greediest flow's oldest packet, until what the flows hold fits in memory.
pub fn make_room(edit flows: Map<Text, Flow>, edit held: Size, memory: Memory) {
  proved require held == flows.values().sum(flow => flow.held)
  claim held == flows.values().sum(flow => flow.held) and held <= memory
  claim flows.size == (old flows).size
  claim every name, was in old flows {
    flows.has(name) and has_only_made_room(flows[name], was) and flows[name].excess == was.excess
  }

  // A flow loses nothing unless memory overflows, and it holds more than an equal share of it.
  claim every name, was in old flows {
    if old held <= memory or was.held <= memory / flows.size {
      flows[name].held == was.held and flows[name].counts == was.counts
    }
  }

  // That share can be less than one packet. So no flow loses anything while another is left over
  // its share with more, counting both what each holds and its excess.
  claim every name, was in old flows {
    flows[name].held == was.held or every _, rival in flows {
      rival.held <= memory / flows.size
        or rival.held + rival.excess.bytes <= was.held + was.excess.bytes
    }
  }

  // The dropping stops as soon as there's room.
  claim held == old held or held > memory - 1500

  while held > memory {
    invariant held == flows.values().sum(flow => flow.held)
    invariant flows.size == (old flows).size and held <= old held
    invariant every name, was in old flows {
      flows.has(name)
        and flows[name].held <= was.held
        and flows[name].excess == was.excess
        and if old held <= memory or was.held <= memory / flows.size {
          flows[name].held == was.held and flows[name].counts == was.counts
        }
    }

    invariant every name, was in old flows {
      flows[name].held == was.held or every _, rival in flows {
        rival.held <= memory / flows.size or demand(rival) <= demand(was)
      }
    }

    proof some_flow_is_over_its_share(flows, memory)
    loser = greediest(flows, share: memory / flows.size) else never
    edit victim = flows[loser]
    held_before = victim.held
    victim.drop_oldest(:no_room)
    held -= held_before - victim.held
  }
}

proof fn some_flow_is_over_its_share(flows: Map<Text, Flow>, memory: Memory) {
  require flows.values().sum(flow => flow.held) > memory
  claim any _, flow in flows { flow.held > memory / flows.size }

  // Otherwise the total would be at most a share times the number of flows.
  if every _, flow in flows { flow.held <= memory / flows.size } {
    sum_bounds(flows.values(), flow => flow.held, 0, memory / flows.size)
  }
}

// Of the flows that hold more than their share, finds the one with the greatest demand.
fn greediest(flows: Map<Text, Flow>, share: Size) -> Text? {
  claim (result is none) == every _, flow in flows { flow.held <= share }
  claim if result is some(name) {
    flows.has(name)
      and flows[name].held > share
      and every _, flow in flows { flow.held <= share or demand(flow) <= demand(flows[name]) }
  }

  var best: Str? = none, most = 0
  for name, flow in flows {
    invariant match best {
      some(so_far) =>
        flows.has(so_far) and flows[so_far].held > share and most == demand(flows[so_far])
      none => most == 0
    }

    invariant every seen, other in flows {
      _rest.has(seen) or other.held <= share or demand(other) <= most
    }

    if demand(flow) > most and flow.held > share {
      best = name
      most = demand(flow)
    }
  }

  best
}

// In a small memory every flow holds one packet or none, and only its excess marks a download.
fn demand(flow: Flow) -> Int { flow.held + flow.excess.bytes }
