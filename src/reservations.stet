// The rates that the attendant has reserved. Each belongs to a name, whether or not a pair has it.
import ./allowance { Allowance }
import ./line { Speed }
import ./packet { Cost }

const max_reservations = 100

// In thousands of bits a second. A rate of 0 is no reservation.
pub type Rate = Int where 0 <= it <= 1_000_000

pub data Reservation { name: Text, kbit: Rate }

pub type Refusal =
  | too_many
  | only_free(kbit: Int)  // the most that this name could have
  | too_slow(kbit: Int)   // the least speed that the reservations fit in

pub Refusal is Shown {
  fn text(self) -> LogLine {
    match self {
      :too_many => "too many reservations"
      :only_free(kbit) => "only {kbit} kbit free"
      :too_slow(kbit) => "reservations need a speed of at least {kbit} kbit"
    }
  }
}

pub type Reservations {
  pub readonly line_speed: Speed,
  pub readonly allowances: Map<Text, Allowance> = Map(),
}
  claim @allowances.values().sum(allowance => allowance.kbit) * 4 <= @line_speed * 3
  claim @allowances.size <= 100

pub fn Reservations.new(line_speed: Speed) -> Reservations { Reservations { line_speed } }

pub fn Reservations.kbit_of(self, name: Str) -> Rate { @allowances.get(name)?.kbit else 0 }

pub fn Reservations.total_kbit(self) -> Rate {
  @allowances.values().sum(allowance => allowance.kbit)
}

pub fn Reservations.free_kbit(self) -> Rate { @line_speed * 3 / 4 - @total_kbit() }

// Sets a name's rate, or returns why it can't.
pub fn Reservations.reserve(edit self, wanted: Reservation, now: MonotonicTime) -> Refusal? {
  // It's only refused to a 101st name, or if the rates would be over three quarters of the line.
  spec had = (old self).kbit_of(wanted.name)
  spec room = old @line_speed * 3 / 4 - ((old @allowances).values().sum(each => each.kbit) - had)
  claim if wanted.kbit > 0 and had == 0 and (old @allowances).size == 100 {
    result is some(:too_many)
  } else if wanted.kbit > room {
    result is some(:only_free(offered)) and offered == room
  } else {
    result is none and @kbit_of(wanted.name) == wanted.kbit
  }

  // A refusal changes nothing, and no request touches another name.
  claim if result is not none { identical(self, old self) }
  claim every other: Text {
    other == wanted.name or @allowances.get(other) == (old @allowances).get(other)
  }

  // A new allowance is empty, and an old one is kept as far as its new ceiling allows.
  claim if result is none and wanted.kbit > 0 {
    kept = (old @allowances).get(wanted.name)?.millibits_at(now) else 0
    @allowances[wanted.name].millibits_at(now) == min(kept, max(3000 * 8000, wanted.kbit * 100_000))
  }

  kbit = Speed.of(wanted.kbit) else {
    @allowances.swap_remove(wanted.name)
    return none
  }

  if not @allowances.has(wanted.name) and @allowances.size == max_reservations { return :too_many }
  most = @free_kbit() + @kbit_of(wanted.name)
  if kbit > most { return :only_free(most) }
  @allowances.get_or_insert(wanted.name, Allowance(kbit, now)).change_rate(kbit, now)
  none
}

// Moves the reservations to a line of another speed, or returns why they can't be.
pub fn Reservations.set_line_speed(edit self, speed: Speed) -> Refusal? {
  // It's only refused if the rates would be over three quarters of it. The answer is then the least
  // speed that would do, and nothing changes.
  spec total = (old @allowances).values().sum(each => each.kbit)
  claim if total * 4 <= speed * 3 {
    result is none and @line_speed == speed
  } else {
    result is some(:too_slow(needed))
      and (needed - 1) * 3 < total * 4 <= needed * 3
      and identical(self, old self)
  }

  claim identical(@allowances, old @allowances)

  least = (@total_kbit() * 4).ceil_div(3)
  if speed < least { return :too_slow(least) }
  @line_speed = speed
  none
}

pub fn Reservations.spend(edit self, name: Str, cost: Cost, now: MonotonicTime) {
  require @allowances.get(name)?.covers(cost, now) == true
  claim every other, was in old @allowances {
    @allowances.get(other) is some(left)
      and if other == name {
        left.kbit == was.kbit
          and left.counted_at == max(was.counted_at, now)
          and left.millibits == was.millibits_at(now) - cost * 8000
      } else {
        left == was
      }
  }

  @allowances[name].spend(cost, now)
}

// Returns the reservations in order of name.
pub fn Reservations.list(self) -> List<Reservation> {
  @allowances.keys().sorted().map(name => Reservation { name, kbit: @kbit_of(name) })
}
