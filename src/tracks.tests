import time { Date }
import server/saved_state
import ./log_file
import ./state { admin_rank, Deployment, Project, Scope, User, user_rank }

fn in_9999(month: Int, day: Int) -> Date { Date.of(9999, month, day) else panic("that's a day") }

// The receiver's clock runs for ten minutes in one true millisecond.
const last_log =
  `{"start":{"receiver_time":"2027-01-01T00:00:00Z","true_time":"9999-12-30T23:59:59.999Z"},`
    + `"end":{"receiver_time":"2027-01-01T00:10:00Z","true_time":"9999-12-31T00:00:00Z"},"pings":[`
    + `{"code":"A","receiver_time":"2027-01-01T00:01:00Z"},`
    + `{"code":"A","receiver_time":"2027-01-01T00:02:00Z"},`
    + `{"code":"A","receiver_time":"2027-01-01T00:10:00Z"}]}`

// Such a log may have been stored before logs from the future were refused.
test "a track of the last possible days can be paged, and is kept from outsiders" {
  var stored = State.new()
  stored.users.put("ann", User { name: "Ann", roles: [:researcher] })
  stored.projects.put("eels", Project { name: "Eels", members: ["ann"] })
  ann = stored.writer(saved_state.fake_tx("ann", Moment.epoch(), user_rank))
  eel = Deployment {
    project: "eels",
    code: "A",
    animal: "Eel 1",
    species: "Anguilla rostrata",
    first_day: in_9999(12, 30),
    last_day: in_9999(12, 31),
    embargo_until: in_9999(12, 31),
  }

  stored.add_deployment("eel", eel)
  file = log_file.parse(last_log)
  expect stored.add_log(("ann", 0), "R1", file, in_9999(12, 31).start_of_day()) == :new

  ever = Period { from: none, to: none }
  var times = List<Text>(), cursors: List<Text> = [""]
  loop {
    page = track(stored, ann, "eel", ever, Paging { cursor: cursors[times.size], limit: 1 })
    times.append(page.items.map(item => "{item.time}"[5..16]))
    cursors.push(page.next else break)
  }

  expect times == ["12-30T23:59", "12-30T23:59", "12-31T00:00"]

  admin = stored.writer(saved_state.fake_tx("root", Moment.epoch(), admin_rank))
  scope = Scope { subject: :everything, period: ever }
  expect stored.totals_of(ann, scope, none).summary().total.detections == 3
  expect stored.totals_of(admin, scope, none).summary().total.detections == 0

  // A cursor from after the last day is at the end of the track.
  earlier = Deployment { ..eel, first_day: in_9999(1, 1), last_day: in_9999(1, 2) }
  stored.replace_deployment("eel", earlier)
  expect track(stored, ann, "eel", ever, Paging { cursor: cursors[2] }).items.is_empty()
}
