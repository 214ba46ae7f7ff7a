// The routes that count assigned detections. Each count is made afresh from what its viewer may
// see, so there's no stored total for an embargoed track to be left in.
import server/http { Request, Response, SignedIn }
import server/verbs { Verbs }
import ./long_reads
import ./names { Code }
import ./period { Period }
import ./state { database, Scope, State, Viewer }
import ./totals { Counted, Grouping, Summary }

pub fn add_routes(edit router: http.Router<Text>) {
  router.with(long_reads.limits, group => {
    group.read("GET /summary", of_everything)
    group.read("GET /projects/:id/summary", of_project)
    group.read("GET /deployments/:id/summary", of_deployment)
    group.read("GET /receivers/:serial/summary", of_receiver)
  })
}

data Wanted is http.Query { by: Grouping? }

fn of_everything(
  caller: SignedIn<Text>,
  request: Request,
  wanted: Wanted,
  period: Period,
) -> Response {
  respond(caller, request, Scope { subject: :everything, period }, wanted)
}

fn of_project(
  caller: SignedIn<Text>,
  request: Request,
  id: Str,
  wanted: Wanted,
  period: Period,
) -> Response {
  respond(caller, request, Scope { subject: :project(id), period }, wanted)
}

fn of_deployment(
  caller: SignedIn<Text>,
  request: Request,
  id: Str,
  wanted: Wanted,
  period: Period,
) -> Response {
  respond(caller, request, Scope { subject: :deployment(id), period }, wanted)
}

fn of_receiver(
  caller: SignedIn<Text>,
  request: Request,
  serial: Code,
  wanted: Wanted,
  period: Period,
) -> Response {
  respond(caller, request, Scope { subject: :receiver(names.normalize(serial)), period }, wanted)
}

fn respond(caller: SignedIn<Text>, request: Request, scope: Scope, wanted: Wanted) -> Response {
  now = Clock.now()
  database.read(request, state => {
    http.json_of(200, summarize(state, state.viewer(caller, now), scope, wanted.by))
  })
}

// What a summary was made from.
spec data Sources { counted: List<Counted> }

fn summarize(state: State, viewer: Viewer, scope: Scope, by: Grouping?) -> Summary {
  claim succeeds == state.has_scope(viewer, scope)

  // It counts each assigned detection in the scope that the viewer may see, once, and nothing else.
  claim if succeeds {
    any it: Sources {
      result.is_of(it.counted, by) and state.are_all_assigned(viewer, scope, it.counted)
    }
  }

  // No figure in it comes from a detection that an embargo keeps from the viewer.
  claim if succeeds {
    any it: Sources {
      result.is_of(it.counted, by) and every each in it.counted {
        state.has_stored(each.sighting)
          and state.is_open_to(viewer, each.sighting.code, each.sighting.day)
      }
    }
  }

  sums = state.totals_of(viewer, scope, by)
  summary = sums.summary()
  summary
}
