// The rule about turns, stated over any run of the scheduler. This is only here to be proved, and
// the program doesn't call it.
import ./line { Speed }
import ./packet { Packet }
import ./reservations { Reservation }
import ./scheduler { Scheduler }
import ./tuning { Tuning }

// There's a case for each way to change a scheduler.
pub type Event =
  | arrival(Text, Packet)
  | turn(MonotonicTime)
  | idle_round
  | opening(Text)
  | closing(Text)
  | too_large(Text)
  | unsent(Text)
  | tidying
  | reserving(Reservation, MonotonicTime)
  | setting_speed(Speed, Tuning, now: MonotonicTime, free_at: MonotonicTime)

// Returns how many more bytes `rival` sends in turns than `steady`, up to the time that `steady`
// has nothing waiting or one of the two is closed.
pub fn lead(edit scheduler: Scheduler, events: [Event], rival: Str, steady: Str) -> Int {
  require scheduler.flows.has(rival) and scheduler.flows.has(steady)

  // However long the run, and however the rival times its pauses, it's under four full packets.
  claim result < 4 * 1500

  spec credit_lead = scheduler.flows[rival].credit - scheduler.flows[steady].credit
  var bytes = 0
  for event in events {
    invariant scheduler.flows.has(rival) and scheduler.flows.has(steady)
    invariant bytes + scheduler.flows[rival].credit - scheduler.flows[steady].credit <= credit_lead

    if scheduler.flows[steady].held == 0 { break }
    match event {
      :arrival(name, packet) => scheduler.add(name, packet)
      :idle_round => if scheduler.held == 0 { scheduler.end_idle_round() }
      :too_large(name) => scheduler.count_too_large(name)
      :unsent(name) => scheduler.count_unsent(name)
      :tidying => scheduler.release_spare_memory()
      :reserving(wanted, now) => _ = scheduler.reserve(wanted, now)
      :setting_speed(speed, tuning, now, free_at) =>
        _ = scheduler.set_speed(speed, tuning, now, free_at)
      :opening(name) => scheduler.open(name)
      :closing(name) => {
        if name == rival or name == steady { break }
        _ = scheduler.close(name)
      }
      :turn(now) => {
        :sent(departure) = scheduler.step(now) else continue
        if departure.payment is :allowance { continue }
        if departure.name == rival { bytes += departure.packet.cost() }
        if departure.name == steady { bytes -= departure.packet.cost() }
      }
    }
  }

  bytes
}
