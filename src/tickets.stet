// A datagram's sender can be forged, and the relay mustn't be aimed at someone who never called it.
// So a caller has to repeat a ticket that was sent to its address. A ticket is a signature of that
// address, so strangers take up no memory.
import codec
import keys
import net
import sha256

// In hex digits.
pub const size = 16

pub type Tickets { key: keys.Key }

pub fn Tickets.new() -> Tickets { Tickets { key: Keys.random() } }

// Returns none if the signing was interrupted, as it is by a shutdown.
pub fn Tickets.ticket_for(self, caller: net.Peer) -> Text? {
  endpoint = caller.endpoint() else panic("the relay listens on an IP address")
  :ok(signature) = Keys.sign(@key, "{endpoint}") else return none
  codec.hex(signature[..size / 2])
}

pub fn matches(ticket: Str, given: [u8]) -> Bool { sha256.constant_time_eq(ticket, given) }
