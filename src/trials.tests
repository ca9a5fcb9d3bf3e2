// Drives a Bottleneck for the tests that don't run the real main. It builds the packets and keeps
// the clock, and knows nothing of what should happen to them.
import ./bottleneck { Bottleneck }
import ./fixtures { start }
import ./flow { Flow }
import ./line { Speed }
import ./packet { Cost, Memory }
import ./pairs { Seat }
import ./scheduler { Departure }
import ./tuning { RoundTrip }

// A download sends packets of these sizes, over and over.
pub type Costs = List<Cost> where 1 <= it.size <= 3

pub data Trial {
  bottleneck: Bottleneck,
  downloads: Map<Text, Costs> = Map(),  // These pairs are always backed up.
  now: MonotonicTime = start,
}

// Most tests are about one pair, which is called "ours" unless they say otherwise.
pub fn Trial.new(
  kbit: Speed,
  names: [Str] = ["ours"],
  memory: Memory = 1 << 24,
  round_trip: RoundTrip = 100ms,
) -> Trial {
  var bottleneck = Bottleneck(kbit, memory, round_trip)
  for name in names { bottleneck.open(name) }
  Trial { bottleneck }
}

pub fn Trial.flow(self, name: Str = "ours") -> read Flow { @bottleneck.scheduler.flows[name] }

pub fn Trial.time_for(self, bytes: Int) -> Duration {
  (bytes * 8000).ceil_div(@bottleneck.line.speed) * 1us
}

// Sends packets that each take `cost` bytes on the line.
pub fn Trial.send(edit self, cost: Int, name: Str = "ours", count: Int = 1) {
  for _ in 0..count {
    @bottleneck.arrive(Seat { name, side: :first }, List.filled(cost - 28, u8(0)), @now)
  }
}

pub fn Trial.set_speed(edit self, kbit: Speed) { expect @bottleneck.set_speed(kbit, @now) is none }

pub fn Trial.rejoin(edit self, name: Str) {
  @bottleneck.close(name)
  @bottleneck.open(name)
}

pub fn Trial.start_download(edit self, name: Str, costs: Costs) {
  @downloads[name] = costs
  @bottleneck.open(name)
  for _ in 0..2 { @feed(name) }
}

pub fn Trial.start_downloads(edit self, count: Int) {
  for number in 0..count { @bottleneck.open("download-{number}") }
  for number in 0..count { @start_download("download-{number}", [1500]) }
}

fn Trial.feed(edit self, download: Str) {
  costs = @downloads[download]
  @send(costs[@flow(download).counts.received % costs.size], download)
}

// Runs the clock to the next departure and returns it. If there's none by `deadline`, it runs the
// clock to that.
pub fn Trial.depart_by(edit self, deadline: MonotonicTime) -> Departure? {
  if @bottleneck.next_departure_at() is some(due) and due <= deadline { return @depart_next() }
  @now = deadline
  none
}

fn Trial.depart_next(edit self) -> Departure {
  @now = max(@now, @bottleneck.next_departure_at() else panic("nothing is waiting"))
  departure = @bottleneck.depart(@now) else panic("a packet was due")
  if @downloads.has(departure.name) { @feed(departure.name) }
  departure
}

pub fn Trial.wait(edit self, time: Duration) {
  deadline = @now + time
  while @depart_by(deadline) is not none {}
}

// Keeps our queue standing until its next packet goes on the line, and returns how many it lost.
pub fn Trial.stand(edit self, packets: Int = 50) -> Int {
  lost = @flow().counts.dropped_early
  while @flow().waiting.size < packets { @send(1500) }
  @wait(max(@bottleneck.line.free_at - @now, 0s))
  @flow().counts.dropped_early - lost
}

// Waits until the line is idle, and returns who sent each packet.
pub fn Trial.drain(edit self) -> List<Text> {
  var senders = List<Text>()
  while @bottleneck.next_departure_at() is not none { senders.push(@depart_next().name) }
  @now = max(@now, @bottleneck.line.free_at)
  senders
}

// Sends all that's due, and returns how many bytes that was. It's for tests that move the clock
// themselves, as a timer that wakes late would.
pub fn Trial.flush(edit self) -> Int {
  var bytes = 0
  while @bottleneck.depart(@now) is some(departure) { bytes += departure.packet.cost() }
  bytes
}
