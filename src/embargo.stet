// The only ways to read deployments. The table is private, so a route can't skip an embargo, though
// sharing.stet tells a project which days its own share with others.
part of state

// The rule, written apart from the code that it checks.
spec fn State.is_kept_from(self, viewer: Viewer, deployment: Deployment) -> Bool {
  deployment.embargo_until is some(day)
    and viewer.now < day.start_of_day()
    and not (viewer.roles.has(:researcher)
      and @projects.row(deployment.project) is some(project)
      and project.members.has(viewer.id))
}

fn State.may_see(self, viewer: Viewer, deployment: Deployment) -> Bool {
  claim result == not @is_kept_from(viewer, deployment)

  not deployment.is_embargoed(viewer.now) or @is_member(viewer, deployment.project)
}

// One that's hidden from the viewer gets 404, as if it didn't exist.
pub fn State.deployment(self, viewer: Viewer, id: Str) -> Deployment {
  claim succeeds == (@deployments.row(id) is some(row) and not @is_kept_from(viewer, row))
  claim if succeeds { @deployments.row(id) == some(result) }
  claim if fails refusal { identical(refusal, error.not_found()) }

  if @deployments.get(id) is some(found) and @may_see(viewer, found) { return found }
  fail error.not_found()
}

// One page of the project's deployments that the viewer may see, by their first days.
pub fn State.deployments_of(
  self,
  viewer: Viewer,
  project: Str,
  paging: Paging,
) -> store.Page<(Text, Deployment)> {
  claim every item in result.items { not @is_kept_from(viewer, item.1) }

  rows = @deployments.all_by(it => it.project_and_day).under(project)
  rows.page<(Text, Deployment)>(paging.cursor, paging.limit, (id, deployment) => {
    if @may_see(viewer, deployment) { (id, deployment) } else { none }
  })
}

// Only a project's members register its deployments.
pub fn State.deployment_to_add(self, viewer: Viewer, deployment: Deployment) -> Deployment {
  _ = @own_project(viewer, deployment.project)
  deployment
}

// An administrator may mend what they can see, to settle a dispute over a code.
pub fn State.deployment_to_change(self, viewer: Viewer, id: Str) -> Deployment {
  deployment = @deployment(viewer, id)
  if not viewer.is_admin { _ = @own_project(viewer, deployment.project) }
  deployment
}

const max_deployments_per_project = 100_000

// This and the two below leave the access check to their route. Any researcher may register any
// code, so this doesn't look at the code's other deployments.
pub fn State.add_deployment(edit self, id: Str, take deployment: Deployment) {
  if @deployments.count_by(it => it.project, deployment.project) >= max_deployments_per_project {
    fail error.conflict("The project has too many deployments.", code: "over_quota")
  }

  @deployments.insert(id, deployment)
}

pub fn State.replace_deployment(edit self, id: Str, take deployment: Deployment) {
  @deployments.put(id, deployment)
}

pub fn State.remove_deployment(edit self, id: Str) { @deployments.remove(id) }
