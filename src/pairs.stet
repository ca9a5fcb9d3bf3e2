// Who is paired with whom. The first two callers to ask for a name become a pair.
//
// A caller is a `net.Peer`, which only the network can make, so tests use another type for it.

pub const max_pairs = 1024
pub const max_pairs_per_host = 256
pub const max_silence = 60s

// Stands for one IPv4 address, or one IPv6 subnet.
pub type HostKey = u64

// The first caller is the one that opened the pair.
pub type Side = first | second

pub fn Side.other(self) -> Side {
  if self is :first { :second } else { :first }
}

pub data Seat { name: Text, side: Side }

data Member { seat: Seat, heard_at: MonotonicTime }

pub type Pairs<Caller: Key + Copy + Owned> {
  callers: Map<Seat, Caller> = Map(),
  members: Map<Caller, Member> = Map(),
  opened_by: Map<Text, HostKey> = Map(),
}
  // A caller has one seat at most, and a seat has one caller.
  claim every seat, caller in @callers { @members.get(caller)?.seat == seat }
  claim every caller, member in @members { @callers.get(member.seat) == caller }

  // A name is in use just while someone has its first seat, and the second is never taken alone.
  claim every name, _ in @opened_by { @callers.has(Seat { name, side: :first }) }
  claim every seat, _ in @callers { @opened_by.has(seat.name) }

pub fn Pairs.new<Caller: Key + Copy + Owned>() -> Pairs<Caller> { Pairs<Caller> {} }

pub type Joined = opened | completed | already_seated
pub type Refusal = taken | busy | full

pub fn Pairs.join(edit self, caller: Caller, host: HostKey, name: Str, now: MonotonicTime) -> Joined
    fails Refusal {
  claim if succeeds { @seat_of(caller)?.name == name }

  // A free caller is only refused if two others have that very name, or there's no room for a pair.
  claim if (old self).seat_of(caller) is none {
    succeeds
      == if (old @callers).has(Seat { name, side: :first }) {
        not (old @callers).has(Seat { name, side: :second })
      } else {
        (old @opened_by).size < 1024 and (old @opened_by).count((_, opener) => opener == host) < 256
      }
  }

  // Nobody loses a seat to a newcomer.
  claim every seat, seated in old @callers { @callers.get(seat) == seated }

  if edit @members.get(caller) is some(member) {
    if member.seat.name != name { fail :busy }
    member.heard_at = now
    return :already_seated
  }

  side: Side = if @opened_by.has(name) { :second } else { :first }
  seat = Seat { name, side }
  if @callers.has(seat) { fail :taken }
  if side is :first {
    if not @has_room_for(host) { fail :full }
    @opened_by[name] = host
  }

  @callers[seat] = caller
  @members[caller] = Member { seat, heard_at: now }
  if side is :first { :opened } else { :completed }
}

fn Pairs.has_room_for(self, host: HostKey) -> Bool {
  @opened_by.size < max_pairs
    and @opened_by.count((_, opener) => opener == host) < max_pairs_per_host
}

// Frees the name and both seats, and returns whoever was in them.
pub fn Pairs.end(edit self, name: Str) -> List<Caller> {
  claim every seat: Seat {
    @callers.get(seat) == if seat.name == name { none } else { (old @callers).get(seat) }
  }

  @opened_by.swap_remove(name)
  var unseated = List<Caller>()
  for side in Side.all {
    caller = @callers.swap_remove(Seat { name, side }) else continue
    @members.swap_remove(caller)
    unseated.push(caller)
  }

  unseated
}

pub fn Pairs.mark_heard(edit self, caller: Caller, now: MonotonicTime) {
  if edit @members.get(caller) is some(member) { member.heard_at = now }
}

// Returns the pairs in which either caller has gone silent. Both have to keep speaking, or one
// could go on sending to an address that somebody else now has.
pub fn Pairs.silent(self, now: MonotonicTime) -> Set<Text> {
  var names = Set<Text>()
  for _, member in @members {
    if now - member.heard_at >= max_silence { names.add(member.seat.name) }
  }

  names
}

pub fn Pairs.seat_of(self, caller: Caller) -> Seat? { @members.get(caller)?.seat }

// Returns the seat that this caller's packets go to, or none if it has no partner.
pub fn Pairs.partner_seat(self, caller: Caller) -> Seat? {
  // The packets go to someone else, who joined under the same name.
  claim if result is some(seat) {
    @caller_in(seat) is some(partner)
      and partner != caller
      and @seat_of(partner)?.name == @seat_of(caller)?.name
  }

  own = try @seat_of(caller)
  seat = Seat { name: own.name, side: own.side.other() }
  if @callers.has(seat) { seat } else { none }
}

pub fn Pairs.caller_in(self, seat: Seat) -> Caller? { @callers.get(seat) }
