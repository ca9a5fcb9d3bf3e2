import ./pairs { Side }

// The IPv4 and UDP headers cross the line too.
pub const header_size = 28
pub const max_cost = 1500
pub const max_datagram_size = max_cost - header_size

// The bytes that a packet takes on the line, and in the queues' memory.
pub type Cost = Int where header_size <= it <= max_cost

pub const max_memory = 1 << 30

// How many bytes may be waiting, in all flows together.
pub type Memory = Int where max_cost <= it <= max_memory, "has to be from 1500 to 1073741824"

pub type Datagram = List<u8> where it.size <= max_datagram_size

pub data Packet {
  datagram: Datagram,
  to: Side,
  arrived_at: MonotonicTime,
  ahead: Size,  // the bytes that its flow had waiting when it arrived
}

pub fn Packet.cost(self) -> Cost {
  claim result == @datagram.size + 20 + 8

  @datagram.size + header_size
}
