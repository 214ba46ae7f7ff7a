// Asks for a summary 30 times after each of 22 logs of 20,000 tags, so that its replies take a wide
// range of times. Each has to get 200.
import /test/exchange
import ./summaries { add_owner, add_tagged_project, Counts, expect_summary, upload_day }

const tags = 20_000

fn main() {
  exchange.with_server(() => {
    (ann, codes) = (add_owner("R1"), List.filled_by(tags, i => "T{i}"))
    _ = add_tagged_project(ann, codes)
    for days in 1..=22 {
      upload_day(ann, "R1", days, codes)
      total = Counts { detections: tags * days, deployments: tags }
      groups = List.filled(tags, Counts { detections: days, deployments: 1 })
      for _ in 0..30 { expect_summary(ann, "/summary?by=deployment", total, groups) }
    }
  })
}
