// Has two owners upload 5.5 million unclaimed codes of the greatest length, and checks that the
// summaries are right, and don't take the seconds that it would to pass those pings.
import /test/exchange
import ./summaries { add_owner, add_tagged_project, Counts, expect_summary, upload_day }

const patience = 1s

fn main() {
  exchange.with_server(() => {
    ann = add_owner("ANNS")
    _ = add_tagged_project(ann, ["T1"])
    upload_day(ann, "ANNS", 0, ["T1"])
    for logs in [80, 30] {
      owner = add_owner("R{logs}")
      for day in 0..logs {
        codes = List.filled_by(50_000, i => "{logs}-{day}-{i}".pad_end(64, 'X'))
        upload_day(owner, "R{logs}", day, codes)
      }
    }

    (began, one) = (Clock.monotonic(), Counts { detections: 1, deployments: 1 })
    expect_summary(ann, "/summary", one, [])
    expect_summary(ann, "/summary?by=species", one, [one])
    nothing = Counts { detections: 0, deployments: 0 }
    expect_summary(ann, "/receivers/R80/summary", nothing, [])
    if Clock.monotonic() - began > patience { panic("the summaries are slow") }
  })
}
