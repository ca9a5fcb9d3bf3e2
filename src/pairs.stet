// Who is paired with whom. The first two callers to ask for a name become a pair.
//
// A caller is a `net.Peer`, which only the network can make, so tests use another type for it.

pub const max_pairs = 1024

// The first caller is the one that opened the pair.
pub type Side = first | second

pub fn Side.other(self) -> Side {
  if self is :first { :second } else { :first }
}

pub data Seat { name: Text, side: Side }

pub type Pairs<Caller: Key + Copy + Owned> {
  callers: Map<Seat, Caller> = Map(),
  seats: Map<Caller, Seat> = Map(),
  pair_count: Size = 0,
}

pub fn Pairs.new<Caller: Key + Copy + Owned>() -> Pairs<Caller> { Pairs<Caller> {} }

pub type Joined = opened | completed | already_seated
pub type Refusal = taken | busy | full

pub fn Pairs.join(edit self, caller: Caller, name: Str) -> Joined fails Refusal {
  if @seats.get(caller) is some(seat) {
    if seat.name != name { fail :busy }
    return :already_seated
  }

  side: Side = if @callers.has(Seat { name, side: :first }) { :second } else { :first }
  seat = Seat { name, side }
  if @callers.has(seat) { fail :taken }
  if side is :first {
    if @pair_count >= max_pairs { fail :full }
    @pair_count += 1
  }

  @callers[seat] = caller
  @seats[caller] = seat
  if side is :first { :opened } else { :completed }
}

// Returns the seat that this caller's packets go to, or none if it has no partner.
pub fn Pairs.partner_seat(self, caller: Caller) -> Seat? {
  own = try @seats.get(caller)
  seat = Seat { name: own.name, side: own.side.other() }
  if @callers.has(seat) { seat } else { none }
}

pub fn Pairs.caller_in(self, seat: Seat) -> Caller? { @callers.get(seat) }
