// Works out what a single first-in, first-out queue would have done with the same packets, given
// the same line and the same memory. It keeps only their sizes.
import ./line { Line, Speed }
import ./packet { Cost, Memory }

data Place { cost: Cost, leaves_at: MonotonicTime }

pub type PlainQueue {
  memory: Memory,
  pub readonly line: Line,
  waiting: Deque<Place> = Deque(),
  held: Size = 0,
}
  claim @held == @waiting.into_list().sum(place => place.cost)

pub fn PlainQueue.new(speed: Speed, memory: Memory) -> PlainQueue {
  PlainQueue { memory, line: Line(speed) }
}

// The packets that it already holds keep their times, since their delays have been counted.
pub fn PlainQueue.set_speed(edit self, speed: Speed) { @line.set_speed(speed) }

// Returns how long the packet would have waited, or none if there'd have been no room for it.
pub fn PlainQueue.arrive(edit self, cost: Cost, now: MonotonicTime) -> Duration? {
  while @waiting.first() is some(place) and place.leaves_at <= now {
    @held -= place.cost
    @waiting.pop_front()
  }

  if cost > @memory - @held { return none }
  leaves_at = max(now, @line.free_at)
  @line.carry(cost, now)
  @waiting.push_back(Place { cost, leaves_at })
  @held += cost
  leaves_at - now
}
