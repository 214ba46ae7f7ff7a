// Gives a project 800 animals and five million detections, with a million in one visit, and checks
// that its visits are quick and right, up to the most that a CSV may have.
import json { Json }
import time { Date }
import web
import ./exchange { Ping }

data Visit { receivers: List<Text>, detections: Int }
data Page is Json { items: List<Visit>, next: Text? }

// A read takes about a second.
const patience = 10s

const first_day = Date { year: 2026, month: 1, day: 1 }

fn midnight(day: Int) -> Moment { first_day.start_of_day() + 24h * day }

fn upload(api: web.Client, serial: Str, station: Str, take pings: List<Ping>) {
  exchange.add_receiver(api, serial)
  exchange.upload(api, serial, exchange.log_of(first_day, 365, pings, station))
}

fn code(number: Int) -> Text { "T{number.zero_pad(3)}" }

// T000 is on two of a reef's receivers in turn, every 17 seconds for 197 days. The other animals
// make 199,999 visits of 20 detections in the first 251 days, and T001 has one more on day 300.
fn upload_all(api: web.Client) {
  for half in 0..2 {
    upload(api, "REEF{half}", "Reef", List.filled_by(500_000, i => {
      Ping { code: code(0), receiver_time: midnight(0) + 17s * (2 * i + half) }
    }))
  }

  for gate in 0..8 {
    var pings = List<Ping>()
    for visit in 25_000 * gate..25_000 * (gate + 1) {
      (animal, day) = if visit < 199_999 { (1 + visit % 799, visit / 799) } else { (1, 300) }
      for i in 0..20 {
        pings.push(Ping { code: code(animal), receiver_time: midnight(day) + 1m * i })
      }
    }

    upload(api, "GATE{gate}", "Gate {gate}", pings)
  }
}

fn get_page(api: web.Client, path: Url) -> Page {
  json.decode<Page>(exchange.get(api, path, patience))
}

fn main() {
  exchange.with_server(() => {
    api = exchange.add_user()
    project = exchange.add_project(api)
    deployments = exchange.deploy_all(api, project, List.filled_by(800, code), first_day)
    upload_all(api)

    page = get_page(api, "/projects/{project}/visits?limit=1000")
    if page.items.size != 1_000 or page.items[0].detections != 1_000_000 {
      panic("the page is wrong")
    }

    late = get_page(api, "/deployments/{deployments[0]}/visits?from=2026-07-01")
    if late.items != page.items[..1] { panic("the long visit was split") }

    // This passes every detection, and finds one visit.
    last = get_page(api, "/projects/{project}/visits?gap=60&from=2026-10-01")
    if last.items.size != 1 or last.next is not none { panic("the last visit is wrong") }

    rows =
      exchange.get(api, "/projects/{project}/visits?format=csv&to=2026-10-01", patience).lines()
    detections = rows[1..].sum(row => row.cut_last(',').1?.to_int() else panic("that's a count"))
    if rows.size != 200_001 or detections != 5_000_000 - 20 { panic("the file is wrong") }

    refusal = exchange.get(api, "/projects/{project}/visits?format=csv", patience, status: 400)
    if json.parse(refusal).at("error").text() != "too_many_visits" { panic("the refusal is wrong") }
  })
}
