// What a light pair notices of many downloads, through the real main on an exact clock.
import server/scenarios { wait }
import ./scenes { Pair, Report, cost_of, join_downloads, with_exact_times }

with scenarios

test "a call within its share waits for one packet, even if the downloads' aren't quite full" {
  (kbit, count, payload_size, most_ms) =
    each((256, 8, 1400, 50.0), (256, 8, 1200, 50.0), (256, 8, 1467, 50.0), (512, 17, 1400, 25.0))
  with_exact_times("--kbit {kbit}", () => {
    call = Pair("call")
    downloads = join_downloads(count)
    for number in 0..1500 {
      call.sender.send(number, cost_of(32))
      if number >= 50 and number % 10 == 0 {
        for download in downloads { download.sender.send(number, cost_of(payload_size)) }
      }

      wait(20ms)
    }

    wait(1s)
    report = Report.fetch()
    expect report.count("call", "delivered") == 1500
    expect report.milliseconds("call", "worst-ms") <= most_ms
  })
}

// The downloads send every 30 ms, and from `first_ms` on the call sends a full packet every second.
// Returns how many of those are delivered.
fn delivered_beside(
  count: Int,
  payload_size: Int,
  is_call_first: Bool,
  first_ms: Int,
  end_ms: Int,
) -> Int {
  early = if is_call_first { Pair("call") } else { none }
  downloads = join_downloads(count)
  call = early else Pair("call")
  for ms in 0..end_ms by 10 {
    if ms >= first_ms and (ms - first_ms) % 1000 == 0 { call.sender.send(ms) }
    if ms % 30 == 0 {
      for download in downloads { download.sender.send(ms, cost_of(payload_size)) }
    }

    wait(10ms)
  }

  wait(1s)
  Report.fetch().count("call", "delivered")
}

test "a light pair loses nothing to twelve downloads that fill a small memory" {
  (option, payload_size) = each(("", 1467), ("--reserve call=100", 1467), ("", 1400))
  is_call_first = each(true, false)
  with_exact_times("--kbit 512 --memory 15000 {option}", () => {
    expect delivered_beside(12, payload_size, is_call_first, first_ms: 1000, end_ms: 20_000) == 19
  })
}

test "a light pair loses nothing to three downloads, in a memory of three packets" {
  (payload_size, is_call_first) = (each(1467, 1466), each(true, false))
  with_exact_times("--kbit 120 --memory 4500", () => {
    expect delivered_beside(3, payload_size, is_call_first, first_ms: 1010, end_ms: 21_000) == 20
  })
}
