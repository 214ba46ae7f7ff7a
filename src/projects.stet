// The routes for research projects and their members.
import error
import json { Json }
import server/http { Created, Reply, Request, Response, SignedIn }
import server/verbs { Verbs }
import ./names { Name }
import ./paging { Listing, Paging }
import ./state { database, Project }
import ./writes

const max_projects_per_researcher = 1_000

pub fn add_routes(edit router: http.Router<Text>) {
  router.write("POST /projects", create)
  router.read("GET /projects", list)
  router.read("GET /projects/:id", show)
  router.write("PUT /projects/:id/members/:user", add_member)
  router.write("DELETE /projects/:id/members/:user", remove_member)
}

data NewProject is Json { name: Name }
data ProjectReply is Json { id: Text, name: Text, members: List<Text> }

fn reply(id: Str, project: Project) -> ProjectReply {
  ProjectReply { id, name: project.name, members: project.members }
}

fn create(caller: SignedIn<Text>, request: Request, new: NewProject) -> Response {
  writes.make(
    request,
    caller,
    (_, viewer) => viewer.need_role(:researcher),
    (state, tx, _) => {
      if state.projects.count_by(it => it.founder, tx.user_id) >= max_projects_per_researcher {
        fail error.conflict("You've started too many projects.", code: "over_quota")
      }

      (id, project) =
        (names.new_id(), Project { name: new.name, members: [tx.user_id], founder: tx.user_id })
      state.projects.insert(id, project)
      Created(reply(id, project)).respond()
    },
  )
}

fn list(_: SignedIn<Text>, request: Request, paging: Paging) -> Listing<ProjectReply> {
  database.read(request, state => {
    Listing.of(state.projects.all().page(paging.cursor, paging.limit, (id, row) => reply(id, row)))
  })
}

fn show(_: SignedIn<Text>, id: Str) -> ProjectReply {
  reply(id, error.found(database.state().projects.get(id)))
}

fn add_member(caller: SignedIn<Text>, request: Request, id: Str, user: Str) -> Response {
  writes.make(
    request,
    caller,
    (state, viewer) => state.own_project(viewer, id),
    (state, _, project) => {
      if not error.found(state.users.get(user)).roles.has(:researcher) {
        fail error.conflict("Only a researcher can join a project.", code: "not_a_researcher")
      }

      project.members.push_unique(user)
      state.projects.put(id, project)
      http.empty(204)
    },
  )
}

fn remove_member(caller: SignedIn<Text>, request: Request, id: Str, user: Str) -> Response {
  writes.make(
    request,
    caller,
    (state, viewer) => state.own_project(viewer, id),
    (state, tx, project) => {
      if not project.members.has(user) { fail error.not_found() }
      project.members.retain(member => member != user)
      if project.members.is_empty() {
        fail error.conflict("A project needs a member.", code: "last_member")
      }

      state.projects.put(id, project)
      tx.withhold_stored_responses(user)
      http.empty(204)
    },
  )
}
