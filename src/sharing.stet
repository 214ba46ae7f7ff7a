// Finds where a project's deployments share a code and a day with others. This is the one place
// that tells of a deployment whatever its embargo, and it gives only its project and the shared
// days.
part of state

// One of a project's deployments, and the first and last days that it shares with any other of
// `project`'s. There's no `last_day` if the sharing never ends.
pub data Overlap { deployment: Text, code: Text, project: Text, first_day: Date, last_day: Date? }
pub Overlap is Json { writes_null = true }

// An overlap's place in its list: its code, its deployment and its project.
pub type OverlapKey = (Text, Text, Text)

pub fn Overlap.key(self) -> OverlapKey { (@code, @deployment, @project) }

spec fn State.is_in(self, id: Text, project: Text, code: Str) -> Bool {
  @deployments.row(id) is some(row) and row.project == project and row.code == code
}

spec fn State.never_ends(self, id: Text) -> Bool {
  @deployments.row(id) is some(row) and row.last_day is none
}

// Whether this deployment and another, of that project, both cover this code on this day.
spec fn State.shares(self, id: Text, code: Str, project: Text, day: Date) -> Bool {
  @covers(id, code, day) and any other: Text {
    other != id and @is_in(other, project, code) and @covers(other, code, day)
  }
}

// Whether the overlap is real, and has the right days. Nothing here depends on an embargo or a log.
spec fn State.is_overlap(self, it: Overlap) -> Bool {
  (id, code, project) = (it.deployment, it.code, it.project)
  is_endless = @never_ends(id) and any other: Text {
    other != id and @is_in(other, project, code) and @never_ends(other)
  }

  @shares(id, code, project, it.first_day)
    and @shares(id, code, project, it.last_day else it.first_day)
    and (it.last_day is none) == is_endless
    and every day: Date {
      if @shares(id, code, project, day) { it.first_day <= day <= (it.last_day else day) }
    }
}

// The project's overlaps that come after that key, in order. It stops once it has `wanted` or more.
pub fn State.overlaps(
  self,
  viewer: Viewer,
  project: Text,
  after: OverlapKey,
  wanted: Size,
) -> List<Overlap> {
  claim succeeds
    == (viewer.roles.has(:researcher)
      and @projects.row(project) is some(row)
      and row.members.has(viewer.id))
  claim if succeeds {
    every it in result { @is_in(it.deployment, project, it.code) and @is_overlap(it) }
  }

  _ = @own_project(viewer, project)
  var found = List<Overlap>(), uses: CodeUses? = none
  for row in @deployments
      .all_by(it => it.project_and_code)
      .under(project)
      .from((project, after.0)) {
    (id, ours) = (row.key(), row.value())
    if ours.code == after.0 and id < after.1 { continue }
    if uses?.code != ours.code { uses = @uses_of(viewer, ours.code) }
    for overlap in (uses else panic("it was just set")).overlaps(ours.span(id, is_hidden: false)) {
      if overlap.key() > after { found.push(overlap) }
    }

    if found.size >= wanted { break }
  }

  found
}

// One code's deployments, all together and by project.
data CodeUses { code: Text, all: Calendar, by_project: Map<Text, Calendar> }

fn State.uses_of(self, viewer: Viewer, code: Str) -> CodeUses {
  var by_project = Map<Text, Calendar>()
  for row in @deployments.all_with_key(it => it.code, code) {
    project = row.value().project
    if not by_project.has(project) { by_project.put(project, @project_calendar(project, code)) }
  }

  CodeUses { code, all: @calendar(viewer, code), by_project }
}

fn State.project_calendar(self, project: Text, code: Text) -> Calendar {
  var spans = List<Span>()
  for row in @deployments.all_with_key(it => it.project_and_code, (project, code)) {
    spans.push(row.value().span(row.key(), is_hidden: false))
  }

  Calendar.of(spans)
}

fn CodeUses.overlaps(self, ours: Span) -> List<Overlap> {
  // Without this, a long run of deployments that overlap nothing would each try every project.
  if @all.shared_with(ours) is none { return [] }

  var found = List<Overlap>()
  for project, calendar in @by_project {
    both = calendar.shared_with(ours) else continue
    last_day = if both.end.is_never { none } else { both.end.day }
    found.push(Overlap {
      deployment: ours.id,
      code: @code,
      project,
      first_day: both.first_day,
      last_day,
    })
  }

  found.sort_by(it => it.project[..])
  found
}
