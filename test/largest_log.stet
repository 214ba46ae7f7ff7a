// Sends the built server a log at both of its limits, kills it, and reads the log back.
import exec
import json { Json }
import time { Date }
import web
import ./exchange { days_after, Ping }

data Total { detections: Int }
data Summary is Json { total: Total }
data Detection { time: Moment }
data Track is Json { items: List<Detection> }

const first_day = Date { year: 2026, month: 1, day: 1 }
const max_body = 64 << 20

// These make 50,000 batches and 950,000 pings.
const codes = 500
const days = 100
const pings_per_day = 19

fn code(number: Int) -> Text { "A69-1601-{number.zero_pad(5)}" }

// The receiver's clock is an hour ahead. Spaces pad the log to `size` bytes.
fn largest_log(size: Int) -> Text {
  var pings = List<Ping>()
  for day in 0..days {
    for hour in 1..=pings_per_day {
      for number in 0..codes {
        at = days_after(first_day, day).start_of_day() + 1h * hour + 1s * number
        pings.push(Ping { code: code(number), receiver_time: at })
      }
    }
  }

  exchange.log_of(first_day, 365, pings, lead: 1h).pad_end(size)
}

fn main() {
  var server = exchange.start()
  api = exchange.add_user()
  project = exchange.add_project(api)
  deployments = exchange.deploy_all(api, project, List.filled_by(codes, code), first_day)
  exchange.add_receiver(api, "R1")

  log = largest_log(max_body)
  exchange.upload(api, "R1", log.replace_first(code(0), "one-batch-more"), status: 413)
  exchange.upload(api, "R1", log)

  _ = exec.stop(server, :kill, 0s)
  server = exchange.start()
  exchange.upload(api, "R1", log, status: 200)
  paths: List<Url> = ["/summary?by=day", "/receivers/R1/summary", "/projects/{project}/summary"]
  for path in paths {
    if api.get_json<Summary>(path).total.detections != codes * days * pings_per_day {
      panic("the count is wrong")
    }
  }

  track = api.get_json<Track>("/deployments/{deployments[7]}/detections?limit=1000").items
  if track.size != 1_000 or "{track[0].time}" != "2026-01-01T00:00:07.000Z" {
    panic("the track is wrong")
  }

  _ = api.request("/receivers/R1/logs/2026-01-01T00:00:00Z", web.Request { method: "DELETE" })
  if api.get_json<Summary>("/summary").total.detections != 0 { panic("the log wasn't removed") }
  exchange.stop(server)
}
