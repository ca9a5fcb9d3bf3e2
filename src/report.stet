// The table and the list of reservations that the attendant reads.
import unicode
import ./bottleneck { Row }
import ./delays { Waits }
import ./reservations { Reservations }

const headings: List<Text> = [
  "pair", "received", "delivered", "waiting", "early", "no-room", "failed",
  "mean-ms", "worst-ms", "plain-mean-ms", "plain-worst-ms", "plain-dropped",
  "reserved-kbit", "reserved-sent",
]

pub fn format(rows: [Row]) -> Text {
  alignments = List.filled_by(headings.size, i => if i == 0 {
    unicode.Align.left
  } else {
    unicode.Align.right
  })

  unicode.format_table([headings] + rows.map(cells), alignments)
}

fn cells(row: Row) -> List<Text> {
  [
    row.name,
    "{row.counts.received}",
    "{row.counts.delivered}",
    "{row.waiting}",
    "{row.counts.dropped_early}",
    "{row.counts.dropped_for_room}",
    "{row.counts.undeliverable}",
    mean_ms(row.delays.actual),
    worst_ms(row.delays.actual),
    mean_ms(row.delays.plain),
    worst_ms(row.delays.plain),
    "{row.delays.plain_dropped}",
    "{row.reserved_kbit}",
    "{row.counts.reserved_sent}",
  ]
}

fn mean_ms(waits: Waits) -> Text { in_ms(waits.mean_seconds() else return "-") }

fn worst_ms(waits: Waits) -> Text {
  if waits.count > 0 { in_ms(waits.worst.float_seconds()) } else { "-" }
}

fn in_ms(seconds: F64) -> Text { (seconds * 1000).to_fixed(1) }

pub fn format_reservations(reserved: Reservations) -> Text {
  lines = reserved.list().map(reservation => "{reservation.name} {reservation.kbit}\n")
  lines.join("") + "(free) {reserved.free_kbit()}\n"
}
