// The routes that count assigned detections. Each count is made afresh from what its viewer may
// see, so there's no stored total for an embargoed track to be left in.
import json { Json }
import server/http { Request, SignedIn }
import server/verbs { Verbs }
import ./names { Code }
import ./state { database, Deployment, Scope, Sighting, State, Viewer }

// A summary may read every batch, so it can take longer than other requests, and gives way to them.
const limits = http.Options { slow: :cut, memory: 1 << 30 }

pub fn add_routes(edit router: http.Router<Text>) {
  router.with(limits, group => {
    group.read("GET /summary", of_everything)
    group.read("GET /projects/:id/summary", of_project)
    group.read("GET /deployments/:id/summary", of_deployment)
    group.read("GET /receivers/:serial/summary", of_receiver)
  })
}

type Grouping = species | project | deployment | receiver | day
data Wanted is http.Query { by: Grouping? }

data Counts { key: Text?, detections: Int, deployments: Int, first: Moment?, last: Moment? }
data Summary is Json { total: Counts, groups: List<Counts> }

fn of_everything(caller: SignedIn<Text>, request: Request, wanted: Wanted) -> Summary {
  respond(caller, request, :everything, wanted)
}

fn of_project(caller: SignedIn<Text>, request: Request, id: Str, wanted: Wanted) -> Summary {
  respond(caller, request, :project(id), wanted)
}

fn of_deployment(caller: SignedIn<Text>, request: Request, id: Str, wanted: Wanted) -> Summary {
  respond(caller, request, :deployment(id), wanted)
}

fn of_receiver(caller: SignedIn<Text>, request: Request, serial: Code, wanted: Wanted) -> Summary {
  respond(caller, request, :receiver(names.normalize(serial)), wanted)
}

fn respond(caller: SignedIn<Text>, request: Request, scope: Scope, wanted: Wanted) -> Summary {
  now = Clock.now()
  database.read(request, state => summarize(state, state.viewer(caller, now), scope, wanted.by))
}

fn summarize(state: State, viewer: Viewer, scope: Scope, by: Grouping?) -> Summary {
  var total = Tally {}, groups = Map<Text, Tally>()
  state.walk_assigned(viewer, scope, (sighting, id, deployment) => {
    total.add(sighting, id)
    if by is some(grouping) {
      groups.get_or_insert(group_key(grouping, sighting, id, deployment), Tally {})
        .add(sighting, id)
    }
  })

  Summary {
    total: total.counts(none),
    groups: groups.map((key, tally) => tally.counts(key)).sorted_by(counts => counts.key else ""),
  }
}

fn group_key(by: Grouping, sighting: Sighting, id: Str, deployment: Deployment) -> Text {
  match by {
    :species => deployment.species
    :project => deployment.project
    :deployment => id
    :receiver => sighting.receiver
    :day => "{sighting.day}"
  }
}

type Tally {
  detections: Int = 0,
  deployments: Set<Text> = Set(),
  first: Moment? = none,
  last: Moment? = none,
}

fn Tally.add(edit self, sighting: Sighting, deployment: Str) {
  (first, last) = (sighting.first_time(), sighting.last_time())
  @detections += sighting.readings.size
  @deployments.add(deployment)
  @first = min(@first else first, first)
  @last = max(@last else last, last)
}

fn Tally.counts(self, take key: Text?) -> Counts {
  Counts {
    key,
    detections: @detections,
    deployments: @deployments.size,
    first: @first,
    last: @last,
  }
}
