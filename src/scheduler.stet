// Decides whose packet goes next.
//
// The flows share the line in rounds, as in deficit round robin. In each round every flow is
// granted the same number of bytes, and the round ends when no flow has credit for its next packet.
// Within a round the lightest flow goes first, so being light changes when a flow sends, but not
// how much.
import ./counts { Counts }
import ./flow { Flow }
import ./packet { Packet }

// Each flow is kept under its pair's name.
pub type Scheduler { pub readonly flows: Map<Text, Flow> = Map() }

pub fn Scheduler.new() -> Scheduler { Scheduler {} }

pub fn Scheduler.open(edit self, name: Str) {
  if not @flows.has(name) { @flows[name] = Flow() }
}

// Drops whatever the flow has waiting, and returns its final counts.
pub fn Scheduler.close(edit self, name: Str) -> Counts {
  var flow = @flows.swap_remove(name) else panic("only an open flow is closed")
  while not flow.waiting.is_empty() { flow.drop_oldest(:undeliverable) }
  flow.counts
}

pub fn Scheduler.add(edit self, name: Str, take packet: Packet) {
  edit flow = @flows.get(name) else panic("only an open flow is sent packets")
  flow.push(packet)
}

pub data Departure { name: Text, packet: Packet }

// Takes the packet that should go next, or returns none if nothing is waiting.
pub fn Scheduler.next(edit self) -> Departure? {
  name = lightest(@flows) else {
    for _, edit flow in @flows { flow.start_round() }
    try lightest(@flows)
  }

  edit flow = @flows.get(name) else never
  Departure { name, packet: flow.send_oldest() }
}

// Finds the lightest flow that has credit for its next packet.
fn lightest(flows: Map<Text, Flow>) -> Text? {
  var best: Str? = none, best_weight = 0
  for name, flow in flows {
    weight = flow.weight() else continue
    if best is none or weight < best_weight {
      best = name
      best_weight = weight
    }
  }

  best
}
