// Has a stranger register one code 100,000 times in 1,000 projects, and checks that the lists of
// overlaps stay quick and right.
import json { Json }
import tasks
import time { Date }
import web
import ./exchange { add_project, add_user }

data Overlap { deployment: Text, project: Text, first_day: Date, last_day: Date? }
data Page is Json { items: List<Overlap>, next: Text? }

const crowd = 100_000

// A page takes about a second, and takes minutes if it tries each pair of deployments.
const patience = 10s

fn date(day: Int) -> Date {
  exchange.days_after(Date { year: 1970, month: 1, day: 1 }, day)
}

fn deploy(api: web.Client, project: Str, first: Int, last: Int?) -> Text {
  embargo_until = Date { year: 9999, month: 1, day: 1 }
  exchange.deploy(api, project, "T1", date(first), last.map(day => date(day)), embargo_until)
}

// Fails unless the first page is quick, and has that many items.
fn first_page(api: web.Client, project: Str, wanted: Int) -> Page {
  page = json.decode<Page>(exchange.get(api, "/projects/{project}/overlaps?limit=1000", patience))
  if page.items.size != wanted { panic("found {page.items.size} overlaps, and not {wanted}") }
  page
}

fn main() {
  exchange.with_server(() => {
    (ann, stranger) = (add_user(), add_user())
    (own, projects) = (add_project(ann), List.filled_by(1_000, _ => add_project(stranger)))

    // Each has a day to itself. The first project has the even days, and the rest share the odd
    // ones.
    _ = tasks.map_index(crowd, max_tasks: 64, day => {
      deploy(stranger, projects[if day % 2 == 0 { 0 } else { 1 + day / 2 % 999 }], day, day)
    })

    _ = first_page(stranger, projects[0], 0)

    _ = deploy(ann, own, 0, none)
    page = first_page(ann, own, 1_000)
    largest = page.items.first_where(it => it.project == projects[0]) else panic("one is missing")
    if page.next is not none
        or largest.first_day != date(0)
        or largest.last_day != date(crowd - 2) {
      panic("the overlaps are wrong")
    }

    if first_page(stranger, projects[0], 1_000).items.any(it => it.project != own) {
      panic("the stranger's overlaps are wrong")
    }
  })
}
