// The rule about bursts, stated over any run of the scheduler. This is only here to be proved, and
// the program doesn't call it.
import ./events { Event, play }
import ../packet { Packet }
import ../scheduler { Scheduler }

// Whether there's room for all that `name` has waiting, once `sender` has added this packet.
fn fits(scheduler: Scheduler, name: Str, sender: Str, packet: Packet) -> Bool {
  wanted = scheduler.flows[name].held + if sender == name { packet.cost() } else { 0 }
  scheduler.held + packet.cost() <= scheduler.memory
    or wanted <= scheduler.memory / scheduler.flows.size
}

// Begins a burst with `first`, and plays the events until a packet from after the burst reaches the
// front of the queue, the burst no longer fits in memory or its pair ends.
pub fn play_burst(edit scheduler: Scheduler, name: Str, first: Packet, events: [Event]) {
  require scheduler.flows.has(name) and scheduler.flows[name].held <= 1500
  require fits(scheduler, name, name, first)

  // Whatever the flow lost before, and whatever the others do, it isn't cut back again.
  spec earlier = (old scheduler).flows[name].counts
  claim scheduler.flows[name].counts.cut_back() == earlier.cut_back()

  began_at = first.arrived_at
  scheduler.add(name, first)

  // The burst is over once a packet comes too late for it, by the interval at that time.
  var kept_until = began_at, is_over = false
  for event in events {
    invariant scheduler.flows.has(name) and scheduler.flows[name].codel.burst.began_at >= began_at
    invariant scheduler.flows[name].codel.burst.spared_until >= kept_until
    invariant is_over or scheduler.flows[name].codel.burst.is_open
    invariant scheduler.flows[name].counts.cut_back() == earlier.cut_back()

    if scheduler.flows[name].waiting.first() is some(next) and next.arrived_at > kept_until {
      break
    }

    // The clock never runs back, so an event from before the burst is skipped.
    match event {
      :arrival(sender, packet) => if packet.arrived_at >= began_at {
        if not fits(scheduler, name, sender, packet) { break }
        if sender == name {
          if packet.arrived_at - began_at > scheduler.tuning.interval { is_over = true }
          if not is_over { kept_until = max(kept_until, packet.arrived_at) }
        }

        scheduler.add(sender, packet)
      }
      :turn(now) => if now >= began_at { _ = scheduler.step(now) }
      :closing(other) if other == name => break
      else => play(edit scheduler, event)
    }
  }
}
