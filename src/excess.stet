// What a flow has offered beyond its share of the line, which counts against it when memory
// overflows. It's the bytes that have arrived, less that share and what its allowance has paid for.
import ./packet { Cost, max_cost }

// With no limit, the fastest download would lose every packet while another one held all the
// memory.
const max_excess = 8 * max_cost

type ExcessBytes = Int where 0 <= it <= max_excess

pub type Excess { pub readonly bytes: ExcessBytes = 0 }

pub fn Excess.new() -> Excess { Excess {} }

pub fn Excess.add(edit self, cost: Cost) {
  claim @bytes == min(old @bytes + cost, 12_000)

  @bytes = min(@bytes + cost, max_excess)
}

pub fn Excess.reduce(edit self, bytes: Size) { @bytes = max(@bytes - bytes, 0) }
