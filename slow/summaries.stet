// What this folder's scripts add to test/exchange.stet. They're too slow for the gate, so slow/run
// runs them.
import json { Json }
import time { Date }
import web
import /test/exchange { Ping }

const first_day = Date { year: 2020, month: 1, day: 1 }

// Adds a researcher who owns a receiver with this serial.
pub fn add_owner(serial: Str) -> web.Client {
  api = exchange.add_user()
  exchange.add_receiver(api, serial)
  api
}

// Starts a project that has a deployment of each code, and returns its id.
pub fn add_tagged_project(api: web.Client, codes: [Text]) -> Text {
  project = exchange.add_project(api)
  _ = exchange.deploy_all(api, project, codes, first_day)
  project
}

// Uploads a one-day log that has one ping of each code.
pub fn upload_day(api: web.Client, serial: Str, day: Int, codes: [Text]) {
  date = exchange.days_after(first_day, day)
  pings = codes.map(code => Ping { code, receiver_time: date.start_of_day() })
  exchange.upload(api, serial, exchange.log_of(date, 1, pings))
}

pub data Counts { detections: Int, deployments: Int }
data Summary is Json { total: Counts, groups: List<Counts> }

// Fails unless the first try gets 200, with that total and those groups.
pub fn expect_summary(api: web.Client, path: Url, total: Counts, groups: [Counts]) {
  summary = json.decode<Summary>(exchange.get(api, path, patience: 60s))
  if summary.total != total or summary.groups != groups { panic("{path} is wrong") }
}
