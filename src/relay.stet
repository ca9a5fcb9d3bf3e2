// The loop that serves the callers. One task does all the receiving and sending, so nothing can
// change the order of a flow's packets on their way in or out.
import net
import ./pairs { Pairs }
import ./protocol { Answer }
import ./tickets { Tickets }

const max_udp_size = 65_536

type Relay { socket: read net.Socket, tickets: Tickets, pairs: Pairs<net.Peer> = Pairs() }

// Serves until the task is canceled or the socket fails.
pub fn run(socket: net.Socket) {
  var relay = Relay { socket, tickets: Tickets() }, datagram = List<u8>()
  loop {
    datagram.clear()
    match Udp.receive(relay.socket, edit datagram, max_udp_size) {
      :ok(_, caller) => relay.handle(caller, datagram)
      :refused | :timed_out => {}
      :closed | :canceled | :malformed => return
    }
  }
}

fn Relay.handle(edit self, caller: net.Peer, datagram: [u8]) {
  match protocol.parse(datagram) else return {
    :join(name, ticket) => if @check_ticket(caller, ticket) { @join(caller, name) }
    :send(payload) => @forward(caller, payload)
  }
}

// Returns whether the ticket is the caller's own, and sends it the right one if it isn't.
fn Relay.check_ticket(self, caller: net.Peer, given: [u8]) -> Bool {
  ticket = @tickets.ticket_for(caller) else return false
  if tickets.matches(ticket, given) { return true }
  _ = Udp.reply(@socket, caller, protocol.ticket_offer(ticket))
  false
}

fn Relay.join(edit self, caller: net.Peer, name: Str) {
  joined = @pairs.join(caller, name) catch refusal {
    return @answer(caller, match refusal {
      :taken => :taken
      :busy => :busy
      :full => :full
    })
  }

  seat = @pairs.partner_seat(caller) else return @answer(caller, :waiting)
  @answer(caller, :paired)
  if joined is :completed { @answer(@caller_in(seat), :paired) }
}

fn Relay.forward(self, caller: net.Peer, payload: [u8]) {
  seat = @pairs.partner_seat(caller) else return @answer(caller, :alone)
  _ = Udp.reply(@socket, @caller_in(seat), protocol.delivery(payload))
}

fn Relay.caller_in(self, seat: pairs.Seat) -> net.Peer {
  @pairs.caller_in(seat) else panic("a partner's seat is never empty")
}

// An answer may be lost like any datagram, and then the caller asks again.
fn Relay.answer(self, caller: net.Peer, answer: Answer) {
  _ = Udp.reply(@socket, caller, answer.name)
}
