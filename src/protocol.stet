// What callers and the relay say to each other. Each datagram is one message.
import ./tickets

const max_name_size = 32

const name_characters =
  ascii_set_where(c => c is 'a'..='z' | 'A'..='Z' | '0'..='9' | '-' | '_' | '.')

pub type Request = join(name: Str, ticket: [u8]) | send(payload: [u8]) | leave(ticket: [u8])

// No answer is also a request, so two relays can't be made to talk to each other forever.
pub type Answer =
  | waiting  // The caller has a seat, and its partner hasn't come yet.
  | paired   // Both callers are here.
  | taken    // Two others have that name.
  | busy     // The caller is in a pair with another name.
  | full     // There's no room for another pair.
  | alone    // The caller has no partner, so its packet went nowhere.
  | ended    // The pair is over.

pub fn parse_name(word: [u8]) -> Str? {
  if not 1 <= word.size <= max_name_size { return none }
  if not word.all(c => name_characters.has(c)) { return none }
  word.utf8()
}

pub fn parse(datagram: [u8]) -> Request? {
  if datagram.strip_prefix("send ") is some(payload) { return :send(payload) }
  match datagram.words().list() {
    [verb, name, ticket] if verb == "join" and ticket.size == tickets.size => {
      :join(try parse_name(name), ticket)
    }
    [verb, ticket] if verb == "leave" and ticket.size == tickets.size => :leave(ticket)
    else => none
  }
}

// The answer to a request that has the wrong ticket.
pub fn ticket_offer(ticket: Str) -> Text { "use {ticket}" }

// The datagram that takes a payload to the partner. It's the same size as the one that brought it.
pub fn delivery(payload: [u8]) -> List<u8> { concat(["data ", payload]) }
