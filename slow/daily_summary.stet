// Has 20,000 tags heard once a day for 600 days, and checks their summary by day.
import /test/exchange
import ./summaries { add_owner, add_tagged_project, Counts, expect_summary, upload_day }

const tags = 20_000
const owners = 6
const logs_each = 100

fn main() {
  exchange.with_server(() => {
    (ann, codes) = (add_owner("ANNS"), List.filled_by(tags, i => "T{i}"))
    project = add_tagged_project(ann, codes)
    for number in 0..owners {
      owner = add_owner("R{number}")
      for day in logs_each * number..logs_each * (number + 1) {
        upload_day(owner, "R{number}", day, codes)
      }
    }

    total = Counts { detections: 12_000_000, deployments: tags }
    groups = List.filled(600, Counts { detections: tags, deployments: tags })
    expect_summary(ann, "/summary?by=day", total, groups)
    expect_summary(ann, "/projects/{project}/summary?by=day", total, groups)
  })
}
