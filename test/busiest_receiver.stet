// Gives one receiver 1,000 daily logs, with five million detections in a million batches, and
// checks that short and long pages of them are quick and right.
import json { Json }
import time { Date }
import ./exchange { days_after, Ping }

data Figures { detections: Int, projects: List<Text>, last_detection: Moment? }
data Page is Json { items: List<Figures>, next: Text? }

// The longest page takes under half a second on an idle machine.
const patience = 5s

const first_day = Date { year: 2020, month: 1, day: 1 }
const logs = 1_000
const codes = 1_000
const pings_per_log = 5 * codes

// The codes are heard in turn, a second apart.
fn ping(day: Int, i: Int) -> Ping {
  Ping { code: "T{i % codes}", receiver_time: days_after(first_day, day).start_of_day() + 1s * i }
}

fn main() {
  exchange.with_server(() => {
    api = exchange.add_user()
    projects = List.filled_by(20, _ => exchange.add_project(api))
    for i in 0..codes {
      _ = exchange.deploy(api, projects[i % projects.size], "T{i}", first_day)
    }

    exchange.add_receiver(api, "R1")
    for day in 0..logs {
      pings = List.filled_by(pings_per_log, i => ping(day, i))
      exchange.upload(api, "R1", exchange.log_of(days_after(first_day, day), 1, pings))
    }

    expected = List.filled_by(logs, day => {
      Figures {
        detections: pings_per_log,
        projects: projects.sorted(),
        last_detection: ping(day, pings_per_log - 1).receiver_time,
      }
    })

    for limit in [1, 100, 500, logs] {
      page = json.decode<Page>(exchange.get(api, "/receivers/R1/logs?limit={limit}", patience))
      if page.items != expected[..limit] { panic("a page of {limit} is wrong") }
    }
  })
}
