// What a light pair notices of many downloads, through the real main on an exact clock.
import server/scenarios { wait }
import ./scenes { Pair, Report, cost_of, with_exact_times }

with scenarios

fn join_downloads(count: Int) -> List<Pair> {
  List.filled_by(count, number => Pair("download-{number}"))
}

test "a call within its share waits for one packet, even if the downloads' aren't quite full" {
  (kbit, count, payload_size, most_ms) =
    each((256, 8, 1400, 50.0), (256, 8, 1200, 50.0), (256, 8, 1467, 50.0), (512, 17, 1400, 25.0))
  with_exact_times("--kbit {kbit}", () => {
    call = Pair("call")
    downloads = join_downloads(count)
    for number in 0..1500 {
      call.sender.send(number, cost_of(32))
      if number >= 50 and number % 10 == 0 {
        for download in downloads { download.sender.send(number, cost_of(payload_size)) }
      }

      wait(20ms)
    }

    wait(1s)
    report = Report.fetch()
    expect report.count("call", "delivered") == 1500
    expect report.milliseconds("call", "worst-ms") <= most_ms
  })
}
