// Plays drawn traffic through the real main. After each action, what the callers sent and what
// their partners got is set against the attendant's report.
import server/scenarios { wait }
import ./scenes { Caller, Report, set_speed, with_exact_times }

with scenarios

// A full packet takes 100 ms, so a flood meets both early drops and a full memory.
const options = "--kbit 120 --memory 15000"

type Person = ann | bo | cy | di | ed
type Name = red | blue

// The waits below are long enough for the speed that it starts with, and so for these.
type Kbit = Int where 120 <= it <= 1000

table Load | count: Int | size: Int | gap: Duration {
  word     | 1          | 12        | 0ms
  oversize | 1          | 1473      | 0ms
  speech   | 10         | 172       | 20ms
  burst    | 6          | 1472      | 0ms
  flood    | 30         | 1472      | 50ms
}

type Action =
  | join(Person, Name)
  | leave(Person)
  | redial(Name)  // The pair ends, and two who are free take its name.
  | send(Person, Load)
  | chorus(Load)  // Everyone sends at the same time.
  | pause(ms: u8)
  | speed(Kbit)
  | refuse  // The system won't send the next packet.
  | fall_silent

// These take under a minute, so nobody times out before `fall_silent`.
type Actions = List<Action> where it.size <= 30

data Sent { to: Person, datagram: Text }
data Tally { sent: Int = 0, heard: Int = 0, lost: Int = 0, failed: Int = 0 }

// What the callers of one pair know. `pending` is what may still arrive, oldest first.
data Call { people: List<Person> = [], pending: List<Sent> = [], tally: Tally = Tally {} }

// Takes a packet off the list. Any that were sent earlier the same way must now never arrive.
fn Call.strike(edit self, packet: Sent) {
  at = @pending.find(packet) else panic("a packet was damaged, misdirected, repeated or reordered")
  passed = @pending[..at].filter(earlier => earlier.to != packet.to)
  @tally.lost += at - passed.size
  @pending = passed + @pending[at + 1..]
}

type World {
  callers: List<Caller>,
  stranger: Caller,
  calls: Map<Name, Call> = Map(),
  ended: List<Tally> = [],
  answers_due: List<Sent> = [],
  next_number: Int = 0,
}

fn World.name_of(self, person: Person) -> Name? {
  Name.all.first_where(name => @calls.get(name)?.people.has(person) == true)
}

fn World.request(self, person: Person, words: Str) {
  caller = @callers[Int(person)]
  caller.say("{words} {caller.ticket()}")
}

fn World.expect_answer(edit self, people: [Person], answer: Str) {
  for to in people { @answers_due.push(Sent { to, datagram: answer }) }
}

fn World.join(edit self, person: Person, name: Name) {
  @request(person, "join {name.name}")
  people = @calls.get(name)?.people else []
  if people.has(person) {
    @expect_answer([person], if people.size == 2 { "paired" } else { "waiting" })
  } else if @name_of(person) is not none {
    @expect_answer([person], "busy")
  } else if people.size == 2 {
    @expect_answer([person], "taken")
  } else {
    @expect_answer(people + [person], if people.is_empty() { "waiting" } else { "paired" })
    @calls.get_or_insert(name, Call {}).people.push(person)
  }
}

fn World.leave(edit self, person: Person) {
  @request(person, "leave")
  if @name_of(person) is some(name) { @end(name) } else { @expect_answer([person], "ended") }
}

fn World.end(edit self, name: Name) {
  call = @calls.swap_remove(name) else return
  @expect_answer(call.people, "ended")
  @ended.push(Tally { ..call.tally, failed: call.tally.failed + call.pending.size })
}

fn World.redial(edit self, name: Name) {
  if @calls.get(name) is some(call) { @play(:leave(call.people[0])) }
  free = Person.all.filter(person => @name_of(person) is none)
  for person in reverse free.last_items(2) { @play(:join(person, name)) }
}

fn World.send_one(edit self, person: Person, size: Int) {
  @next_number += 1
  payload = "{@next_number}".pad_end(size - "send ".size, fill: '.')
  @callers[Int(person)].say("send {payload}")
  name = @name_of(person) else return @expect_answer([person], "alone")
  edit call = @calls[name]
  [to] = call.people.filter(other => other != person) else return @expect_answer([person], "alone")
  call.tally.sent += 1
  if size > 1472 {
    call.tally.failed += 1
  } else {
    call.pending.push(Sent { to, datagram: "data {payload}" })
  }
}

fn World.send(edit self, people: [Person], load: Load) {
  for _ in 0..load.count {
    for person in people { @send_one(person, load.size) }
    if load.gap > 0ms { wait(load.gap) }
  }
}

fn World.refuse(edit self) {
  if @calls.all((_, call) => call.pending.is_empty()) { return }
  next_reply = Udp.reply.calls.size
  Udp.reply.answer_next(:refused)
  wait(110ms)
  refused = Udp.reply.calls[next_reply].args.bytes.utf8_lossy()
  for _, edit call in @calls {
    packet = copy call.pending.first_where(sent => sent.datagram == refused) else continue
    call.strike(packet)
    call.tally.failed += 1
  }
}

// A full memory takes a second to send.
fn World.drain(edit self) {
  wait(1100ms)
  @compare()
  expect @calls.all((_, call) => call.pending.is_empty())
}

fn World.play(edit self, action: Action) {
  match action {
    :join(person, name) => @join(person, name)
    :leave(person) => @leave(person)
    :redial(name) => @redial(name)
    :send(person, load) => @send([person], load)
    :chorus(load) => @send(Person.all, load)
    :pause(ms) => wait(Int(ms) * 1ms)
    :speed(kbit) => expect set_speed(kbit) == "ok\n"
    :refuse => @refuse()
    :fall_silent => {
      @drain()
      wait(61s)
      for name in Name.all { @end(name) }
    }
  }

  @compare()
}

fn World.listen(edit self, person: Person) {
  var answers = List<Sent>()
  for datagram in @callers[Int(person)].collect() {
    if not datagram.starts_with("data ") {
      answers.push(Sent { to: person, datagram })
      continue
    }

    name = @name_of(person) else panic("a packet reached someone who has no pair")
    @calls[name].strike(Sent { to: person, datagram })
    @calls[name].tally.heard += 1
  }

  expect answers == @answers_due.filter(answer => answer.to == person)
}

fn expect_row(report: Report, name: Str, tallies: [Tally], waiting: Int) {
  expect report.count(name, "received") == tallies.sum(tally => tally.sent)
  expect report.count(name, "delivered") == tallies.sum(tally => tally.heard)
  expect report.count(name, "waiting") == waiting
  expect report.count(name, "failed") == tallies.sum(tally => tally.failed)
  expect report.count(name, "early") + report.count(name, "no-room")
    == tallies.sum(tally => tally.lost)
}

fn World.compare(edit self) {
  // The report and the callers have to be read at one instant. The simulated clock ticks by itself
  // once an instant has seen about a hundred reports, so this starts a new one.
  wait(1ms)
  began_at = Clock.monotonic()

  // By its second answer, the relay has done all that was due.
  for _ in 0..2 { _ = @stranger.ticket() }
  report = Report.fetch()
  for person in Person.all { @listen(person) }
  @answers_due.clear()
  expect Clock.monotonic() - began_at == 0s

  expect report.names() == @calls.keys().map(name => name.name).sorted() + ["(all)"]
  for name, edit call in @calls {
    // Only the newest can be waiting. The rest are said to be dropped, so they must never arrive.
    waiting = copy call.pending.last_items(report.count(name.name, "waiting"))
    call.tally.lost += call.pending.size - waiting.size
    call.pending = waiting
    expect_row(report, name.name, [call.tally], call.pending.size)
  }

  all_waiting = @calls.values().flat_map(call => call.pending)
  expect_row(report, "(all)", @ended + @calls.map((_, call) => call.tally), all_waiting.size)
  expect all_waiting.sum(packet => packet.datagram.size + 28) <= 15_000
}

// Begins with two pairs and a fifth caller, and ends when nothing is waiting.
fn play_all(actions: [Action]) {
  var world = World { callers: Person.all.map(_ => Caller()), stranger: Caller() }
  opening: List<Action> = [
    :join(:ann, :red),
    :join(:bo, :red),
    :join(:cy, :blue),
    :join(:di, :blue),
  ]
  for action in opening + actions { world.play(action) }
  world.drain()
}

test "the report agrees with what callers sent and their partners got" (actions: Actions) {
  with_exact_times(options, () => play_all(actions))
}

test "the report agrees with the callers through every kind of drop and ending" {
  with_exact_times(options, () => {
    play_all([
      :send(:ann, :flood),
      :chorus(:speech),
      :refuse,
      :chorus(:oversize),
      :chorus(:burst),
      :redial(:red),
      :chorus(:flood),
      :speed(300),
      :send(:cy, :speech),
      :speed(120),
      :leave(:di),
      :join(:ann, :blue),
      :chorus(:word),
      :join(:di, :blue),
      :chorus(:speech),
      :fall_silent,
      :redial(:blue),
      :chorus(:burst),
    ])

    report = Report.fetch()
    for column in ["delivered", "early", "no-room", "failed"] {
      expect report.count("(all)", column) > 0
    }
  })
}
