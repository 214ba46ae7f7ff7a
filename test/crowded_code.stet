// Has a stranger register a much-heard code thousands of times, in each of several ways, and checks
// that every route which reads detections or overlaps stays quick and right.
import json { Json }
import time { Date }
import web
import ./exchange { Ping }

data Total { detections: Int }
data Reply is Json { total: Total?, items: List<json.RawJson> = [] }  // a summary or a page

// Each code is heard once on each of these days, so it has as many batches as a log may.
const days = 50_000
const crowd = 3_000

// A read takes well under a second, and takes a minute if it tries each deployment for each batch.
const patience = 10s

fn date(day: Int) -> Date {
  exchange.days_after(Date { year: 1880, month: 1, day: 1 }, day)
}

data Person { api: web.Client, project: Text }

fn add_person() -> Person {
  api = exchange.add_user()
  Person { api, project: exchange.add_project(api) }
}

fn Person.deploy(self, code: Str, first: Int, last: Int, is_hidden: Bool) -> Text {
  embargo_until = Date { year: if is_hidden { 9999 } else { 2000 }, month: 1, day: 1 }
  exchange.deploy(@api, @project, code, date(first), date(last), embargo_until)
}

// The receiver is named after the code.
fn Person.upload(self, code: Str) {
  pings = List.filled_by(days, day => Ping { code, receiver_time: date(day).start_of_day() })
  exchange.add_receiver(@api, code)
  exchange.upload(@api, code, exchange.log_of(date(0), days, pings))
}

// Fails unless the read is quick, and finds that many detections or items.
fn expect_read(api: web.Client, path: Url, wanted: Int) {
  reply = json.decode<Reply>(exchange.get(api, path, patience))
  found = reply.total?.detections else reply.items.size
  if found != wanted { panic("{path} found {found}, and not {wanted}") }
}

// Where the stranger's deployments lie, and how many of Ann's days that leaves her or contests in
// the open. Each way has its own code.
table Crowding     | assigned: Int | contested: Int | overlaps: Int {
  hidden_elsewhere | days          | 0              | 0
  open_elsewhere   | days          | 0              | 0
  hidden_day_each  | days - crowd  | 0              | 1
  open_day_each    | days - crowd  | crowd          | 1
  open_throughout  | 0             | days           | 1
  one_hidden       | 0             | 0              | 1
}

fn Person.crowd_in(self, code: Str, crowding: Crowding, at: Int) -> Text {
  match crowding {
    :hidden_elsewhere => @deploy(code, -2 - at, -1, is_hidden: true)
    :open_elsewhere => @deploy(code, days + at, days + at, is_hidden: false)
    :hidden_day_each => @deploy(code, at, at, is_hidden: true)
    :open_day_each => @deploy(code, days - 1 - at, days - 1 - at, is_hidden: false)
    :open_throughout => @deploy(code, -at, days, is_hidden: false)
    :one_hidden => @deploy(code, -at, days, is_hidden: at == crowd / 2)
  }
}

fn main() {
  exchange.with_server(() => {
    admin = exchange.admin()
    var assigned = 0
    for crowding in Crowding.all {
      (ann, stranger, code) = (add_person(), add_person(), "C{Int(crowding)}")
      ann.upload(code)
      fish = ann.deploy(code, 0, days - 1, is_hidden: false)
      for at in 0..crowd { _ = stranger.crowd_in(code, crowding, at) }

      assigned += crowding.assigned
      expect_read(ann.api, "/summary", assigned)
      expect_read(ann.api, "/projects/{ann.project}/summary", crowding.assigned)
      expect_read(ann.api, "/projects/{stranger.project}/summary", 0)
      expect_read(ann.api, "/deployments/{fish}/summary", crowding.assigned)
      expect_read(ann.api, "/receivers/{code}/summary", crowding.assigned)
      expect_read(ann.api, "/deployments/{fish}/detections?limit=5", min(crowding.assigned, 5))
      visits = min(crowding.assigned, 5)
      expect_read(ann.api, "/deployments/{fish}/visits?suspects=keep&limit=5", visits)
      expect_read(ann.api, "/projects/{ann.project}/visits?suspects=keep&limit=5", visits)
      expect_read(ann.api, "/projects/{stranger.project}/visits?suspects=keep", 0)
      expect_read(ann.api, "/deployments/{fish}/held?limit=5", min(crowding.contested, 5))
      expect_read(ann.api, "/projects/{ann.project}/overlaps", crowding.overlaps)
      expect_read(admin, "/held?code={code}&limit=5", min(crowding.contested, 5))
    }

    expect_read(admin, "/held?limit=5", 5)
  })
}
