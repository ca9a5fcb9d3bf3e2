// The rule about turns, stated over any run of the scheduler. This is only here to be proved, and
// the program doesn't call it.
import ./events { Event, play }
import ../scheduler { Scheduler }

// Returns how many more bytes `rival` sends in turns than `steady`, up to the time that `steady`
// has nothing waiting or one of the two is closed.
pub fn lead(edit scheduler: Scheduler, events: [Event], rival: Str, steady: Str) -> Int {
  require scheduler.flows.has(rival) and scheduler.flows.has(steady)

  // However long the run, and however the rival times its pauses, it's under four full packets.
  claim result < 4 * 1500

  spec credit_lead = scheduler.flows[rival].credit - scheduler.flows[steady].credit
  var bytes = 0
  for event in events {
    invariant scheduler.flows.has(rival) and scheduler.flows.has(steady)
    invariant bytes + scheduler.flows[rival].credit - scheduler.flows[steady].credit <= credit_lead

    if scheduler.flows[steady].held == 0 { break }
    match event {
      // An arrival can cost its flow some credit, but not while that has a packet waiting.
      :arrival(name, packet) => scheduler.add(name, packet)
      :closing(name) if name == rival or name == steady => break
      :turn(now) => {
        :sent(departure) = scheduler.step(now) else continue
        if departure.payment is :allowance { continue }
        if departure.name == rival { bytes += departure.packet.cost() }
        if departure.name == steady { bytes -= departure.packet.cost() }
      }
      else => play(edit scheduler, event)
    }
  }

  bytes
}
