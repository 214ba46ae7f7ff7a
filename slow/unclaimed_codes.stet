// Has two owners upload 5.5 million unclaimed codes of the greatest length, and checks that the
// summaries are right, and don't take the seconds that it would to pass those pings.
import ./exchange { Counts }

const patience = 1s

fn main() {
  exchange.with_server(() => {
    ann = exchange.add_owner("ANNS")
    _ = exchange.add_project(ann, ["T1"])
    exchange.upload(ann, "ANNS", 0, ["T1"])
    for logs in [80, 30] {
      owner = exchange.add_owner("R{logs}")
      for day in 0..logs {
        codes = List.filled_by(50_000, i => "{logs}-{day}-{i}".pad_end(64, 'X'))
        exchange.upload(owner, "R{logs}", day, codes)
      }
    }

    (began, one) = (Clock.monotonic(), Counts { detections: 1, deployments: 1 })
    exchange.expect_summary(ann, "/summary", one, [])
    exchange.expect_summary(ann, "/summary?by=species", one, [one])
    nothing = Counts { detections: 0, deployments: 0 }
    exchange.expect_summary(ann, "/receivers/R80/summary", nothing, [])
    if Clock.monotonic() - began > patience { panic("the summaries are slow") }
  })
}
