// The loop that serves the callers. One task does all the receiving and sending, so nothing can
// change the order of a flow's packets on their way in or out.
import net
import tasks
import ./bottleneck { Bottleneck }
import ./pairs { Pairs, Seat }
import ./protocol { Answer }
import ./tickets { Tickets }

const max_udp_size = 65_536
const tidy_period = 1s

// The system may hold up a send, and every other caller is waiting meanwhile.
const max_send_wait = 20ms

pub shared port Queues = Bottleneck {
  open,
  close,
  arrive,
  depart,
  count_unsent,
  next_departure_at,
  release_spare_memory,
  report_rows,
  reserve,
  reservations,
  set_speed,
}

type Relay { socket: read net.Socket, tickets: Tickets, pairs: Pairs<net.Peer> = Pairs() }

// Serves until the task is canceled or the socket fails.
pub fn run(socket: net.Socket) {
  // All that a caller is ever sent is a queued packet, a fixed word or its own ticket.
  claim never uses Udp.reply except [Relay.send_due, Relay.answer, Relay.check_ticket]

  var relay = Relay { socket, tickets: Tickets() }, datagram = List<u8>()
  var tidy_at = Clock.monotonic() + tidy_period
  loop {
    now = Clock.monotonic()
    if now >= tidy_at {
      relay.tidy(now)
      tidy_at = now + tidy_period
    }

    relay.send_due(now)
    wake_at = min(tidy_at, Queues.next_departure_at() else tidy_at)

    // With a limit of zero, a receive wouldn't even take a datagram that has already arrived.
    patience = max(wake_at - Clock.monotonic(), 1us)
    datagram.clear()
    match tasks.limit_waits(patience, () => Udp.receive(socket, edit datagram, max_udp_size)) {
      :ok(_, caller) => relay.handle(caller, datagram, Clock.monotonic())
      :refused | :timed_out => {}
      :canceled => if tasks.is_canceled() { return }
      :closed | :malformed => return
    }
  }
}

fn Relay.handle(edit self, caller: net.Peer, datagram: [u8], now: MonotonicTime) {
  // Nobody joins or ends a pair without a ticket.
  claim before Relay.join(_, joiner, _, _) { Relay.check_ticket(caller: joiner) returned true }
  claim before Relay.end_pair(_, name) {
    Relay.check_ticket(caller: caller) returned true and (old @pairs).seat_of(caller)?.name == name
  }

  match protocol.parse(datagram) else return {
    :join(name, ticket) => if @check_ticket(caller, ticket) { @join(caller, name, now) }
    :send(payload) => @forward(caller, payload, now)
    :leave(ticket) => if @check_ticket(caller, ticket) { @leave(caller) }
  }
}

// Returns whether the ticket is the caller's own, and sends it the right one if it isn't.
fn Relay.check_ticket(self, caller: net.Peer, given: [u8]) -> Bool {
  claim before Udp.reply(_, recipient, datagram) {
    last Tickets.ticket_for(_, holder) returned some(own)
      and recipient == holder
      and datagram == "use ".bytes + own.bytes
  }

  ticket = @tickets.ticket_for(caller) else return false
  if tickets.matches(ticket, given) { return true }
  _ = @send(caller, protocol.ticket_offer(ticket))
  false
}

fn Relay.join(edit self, caller: net.Peer, name: Str, now: MonotonicTime) {
  joined = @pairs.join(caller, host_key(caller), name, now) catch refusal {
    return @answer(caller, match refusal {
      :taken => :taken
      :busy => :busy
      :full => :full
    })
  }

  if joined is :opened { Queues.open(name) }
  seat = @pairs.partner_seat(caller) else return @answer(caller, :waiting)
  @answer(caller, :paired)
  if joined is :completed { @answer(@caller_in(seat), :paired) }
}

fn host_key(caller: net.Peer) -> pairs.HostKey {
  endpoint = caller.endpoint() else panic("the relay listens on an IP address")
  net.PeerKey.of(endpoint.address, secret: 0, is_public: false).subnet
}

fn Relay.leave(edit self, caller: net.Peer) {
  seat = @pairs.seat_of(caller) else return @answer(caller, :ended)
  @end_pair(seat.name)
}

fn Relay.tidy(edit self, now: MonotonicTime) {
  // No caller would notice if this were left out, until the machine ran out of memory.
  claim Queues.release_spare_memory called

  for name in @pairs.silent(now) { @end_pair(name) }
  Queues.release_spare_memory()
}

fn Relay.end_pair(edit self, name: Str) {
  Queues.close(name)
  for caller in @pairs.end(name) { @answer(caller, :ended) }
}

fn Relay.forward(edit self, caller: net.Peer, payload: [u8], now: MonotonicTime) {
  // A payload is queued once if its sender has a partner, unchanged and for that partner's seat.
  claim Queues.arrive.calls.size == if (old @pairs).partner_seat(caller) is none { 0 } else { 1 }
  claim before Queues.arrive(to, datagram, arrived_at) {
    (old @pairs).partner_seat(caller) == to
      and datagram == "data ".bytes + payload
      and arrived_at == now
  }

  @pairs.mark_heard(caller, now)
  seat = @pairs.partner_seat(caller) else return @answer(caller, :alone)
  Queues.arrive(seat, protocol.delivery(payload), now)
}

fn Relay.send_due(self, now: MonotonicTime) {
  // Each packet that leaves a queue is either taken by the system or counted as unsent.
  claim Queues.depart.calls.count(call => call.result is some(some(_)))
    == Udp.reply.calls.count(call => call.result is some(:sent)) + Queues.count_unsent.calls.size

  claim before Queues.count_unsent(name) {
    last Queues.depart returned some(departure) and name == departure.name
  }

  // It goes as it is, to whoever has the seat that it was queued for.
  claim before Udp.reply(_, recipient, datagram) {
    last Queues.depart returned some(departure)
      and datagram == departure.packet.datagram
      and @pairs.seat_of(recipient) == Seat { name: departure.name, side: departure.packet.to }
  }

  while Queues.depart(now) is some(departure) {
    recipient = @caller_in(Seat { name: departure.name, side: departure.packet.to })
    if not @send(recipient, departure.packet.datagram) { Queues.count_unsent(departure.name) }
  }
}

fn Relay.caller_in(self, seat: Seat) -> net.Peer {
  @pairs.caller_in(seat) else panic("a partner's seat is never empty")
}

// An answer may be lost like any datagram, and then the caller asks again.
fn Relay.answer(self, caller: net.Peer, answer: Answer) {
  claim before Udp.reply(_, recipient, datagram) { recipient == caller and datagram == answer.name }

  _ = @send(caller, answer.name)
}

// Returns whether the system took the datagram.
fn Relay.send(self, caller: net.Peer, datagram: [u8]) -> Bool {
  tasks.limit_waits(max_send_wait, () => Udp.reply(@socket, caller, datagram)) is :sent
}
