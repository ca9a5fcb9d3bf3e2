// What became of the packets of one flow, or of many.

pub type DropReason =
  | early          // Its flow stayed backed up.
  | no_room        // Memory ran out, and its flow was the greediest.
  | undeliverable  // It was too large, its pair ended, or the system wouldn't send it.

pub data Counts {
  received: Int = 0,
  delivered: Int = 0,
  dropped_early: Int = 0,
  dropped_for_room: Int = 0,
  undeliverable: Int = 0,
  reserved_sent: Int = 0,  // paid for from an allowance, even if the system then refused them
}

// The packets that the relay chose to drop.
pub spec fn Counts.cut_back(self) -> Int { @dropped_early + @dropped_for_room }

// The packets that have been neither delivered nor dropped.
pub spec fn Counts.unsettled(self) -> Int { @received - @delivered - @cut_back() - @undeliverable }

pub fn Counts.add_drop(edit self, reason: DropReason) {
  match reason {
    :early => @dropped_early += 1
    :no_room => @dropped_for_room += 1
    :undeliverable => @undeliverable += 1
  }
}

pub fn Counts.plus(self, other: Counts) -> Counts {
  Counts {
    received: sum(@received, other.received),
    delivered: sum(@delivered, other.delivered),
    dropped_early: sum(@dropped_early, other.dropped_early),
    dropped_for_room: sum(@dropped_for_room, other.dropped_for_room),
    undeliverable: sum(@undeliverable, other.undeliverable),
    reserved_sent: sum(@reserved_sent, other.reserved_sent),
  }
}

fn sum(a: Int, b: Int) -> Int { a.checked_add(b) else panic("no relay sees 2^63 packets") }
