// Helpers for the tests of several modules.
import ./packet { Cost, Packet, header_size }

pub const start = MonotonicTime.distant_past() + 1h

pub fn packet_costing(cost: Cost, arrived_at: MonotonicTime = start) -> Packet {
  Packet { datagram: List.filled(cost - header_size, u8(0)), to: :second, arrived_at, ahead: 0 }
}
