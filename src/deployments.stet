// The routes that register when each tag was in an animal, and how long its track is embargoed.
import error
import format
import json { Json }
import time { Date }
import server/http { Created, Reply, Request, Response, SignedIn }
import server/verbs { Verbs }
import ./names { Code, Name }
import ./paging { Listing, Paging }
import ./state { database, Deployment }
import ./writes

pub fn add_routes(edit router: http.Router<Text>) {
  router.write("POST /projects/:id/deployments", register)
  router.read("GET /projects/:id/deployments", list)
  router.read("GET /deployments/:id", show)
  router.write("PATCH /deployments/:id", change)
  router.write("DELETE /deployments/:id", withdraw)
}

// What a researcher may set.
data Fields {
  code: Code,
  animal: Name,
  species: Name,
  first_day: Date,
  last_day: Date?,
  embargo_until: Date?,
}

Fields is Json { writes_null = true }

fn Fields.of(deployment: Deployment) -> Fields {
  Deployment { code, animal, species, first_day, last_day, embargo_until, project: _ } = deployment
  Fields { code, animal, species, first_day, last_day, embargo_until }
}

fn Fields.in_project(self, project: Str) -> Deployment {
  Fields { code, animal, species, first_day, last_day, embargo_until } = self
  if last_day is some(last) and last < first_day {
    fail error.with_field(error.bad_request("can't be before first_day"), "last_day")
  }

  Deployment {
    project,
    code: names.normalize(code),
    animal,
    species,
    first_day,
    last_day,
    embargo_until,
  }
}

data DeploymentReply is Json { id: Text, project: Text, fields: format.Flat<Fields> }

fn reply(id: Str, deployment: Deployment) -> DeploymentReply {
  DeploymentReply {
    id,
    project: deployment.project,
    fields: format.Flat { value: Fields.of(deployment) },
  }
}

fn register(caller: SignedIn<Text>, request: Request, id: Str, fields: Fields) -> Response {
  sent = fields.in_project(id)
  writes.make(
    request,
    caller,
    (state, viewer) => state.deployment_to_add(viewer, sent),
    (state, _, deployment) => {
      new_id = names.new_id()
      state.add_deployment(new_id, deployment)
      Created(reply(new_id, deployment)).respond()
    },
  )
}

fn list(
  caller: SignedIn<Text>,
  request: Request,
  id: Str,
  paging: Paging,
) -> Listing<DeploymentReply> {
  now = Clock.now()
  database.read(request, state => {
    if not state.projects.has(id) { fail error.not_found() }
    page = state.deployments_of(state.viewer(caller, now), id, paging)
    Listing { items: page.items.map(item => reply(item.0, item.1)), next: page.next }
  })
}

fn show(caller: SignedIn<Text>, request: Request, id: Str) -> DeploymentReply {
  now = Clock.now()
  database.read(request, state => reply(id, state.deployment(state.viewer(caller, now), id)))
}

// This is a PATCH and not a PUT, so that leaving out `embargo_until` doesn't lift the embargo.
fn change(
  caller: SignedIn<Text>,
  request: Request,
  id: Str,
  patch: http.Patch<Fields>,
) -> Response {
  writes.make(
    request,
    caller,
    (state, viewer) => state.deployment_to_change(viewer, id),
    (state, _, current) => {
      changed = patch.applied_to(Fields.of(current)).in_project(current.project)
      state.replace_deployment(id, changed)
      http.json_of(200, reply(id, changed))
    },
  )
}

fn withdraw(caller: SignedIn<Text>, request: Request, id: Str) -> Response {
  writes.make(
    request,
    caller,
    (state, viewer) => state.deployment_to_change(viewer, id),
    (state, _, _) => {
      state.remove_deployment(id)
      http.empty(204)
    },
  )
}
