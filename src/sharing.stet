// Finds where a project's deployments share a code and a day with others. This is the one place
// that tells of a deployment whatever its embargo, and it gives only its project and the shared
// days.
part of state

// One of a project's deployments, and the first and last days that it shares with any other of
// `project`'s. There's no `last_day` if the sharing never ends.
pub data Overlap { deployment: Text, code: Text, project: Text, first_day: Date, last_day: Date? }
pub Overlap is Json { writes_null = true }

// An overlap's place in its list: its code, its deployment and its project.
pub type OverlapKey = (Text, Text, Text)

pub fn Overlap.key(self) -> OverlapKey { (@code, @deployment, @project) }

spec fn State.is_in(self, id: Text, project: Text, code: Str) -> Bool {
  @deployments.row(id) is some(row) and row.project == project and row.code == code
}

spec fn State.never_ends(self, id: Text) -> Bool {
  @deployments.row(id) is some(row) and row.last_day is none
}

// Whether this deployment and another, of that project, both cover this code on this day.
spec fn State.shares(self, id: Text, code: Str, project: Text, day: Date) -> Bool {
  @covers(id, code, day) and any other: Text {
    other != id and @is_in(other, project, code) and @covers(other, code, day)
  }
}

// Whether the overlap is real, and has the right days. Nothing here depends on an embargo or a log.
spec fn State.is_overlap(self, it: Overlap) -> Bool {
  (id, code, project) = (it.deployment, it.code, it.project)
  is_endless = @never_ends(id) and any other: Text {
    other != id and @is_in(other, project, code) and @never_ends(other)
  }

  @shares(id, code, project, it.first_day)
    and @shares(id, code, project, it.last_day else it.first_day)
    and (it.last_day is none) == is_endless
    and every day: Date {
      if @shares(id, code, project, day) { it.first_day <= day <= (it.last_day else day) }
    }
}

spec fn lists(found: [Overlap], id: Text, code: Str, project: Text) -> Bool {
  any it in found {
    it.deployment == id and it.code == code and it.project == project
  }
}

// Whether each project that shares a day with this deployment is listed for it.
spec fn State.lists_all_of(self, found: [Overlap], id: Text, code: Str) -> Bool {
  every project: Text {
    every day: Date {
      if @shares(id, code, project, day) { lists(found, id, code, project) }
    }
  }
}

// The project's overlaps that come after that key, in order. It stops once it has `wanted` or more.
pub fn State.overlaps(
  self,
  viewer: Viewer,
  project: Text,
  after: OverlapKey?,
  wanted: Size,
) -> List<Overlap> {
  claim succeeds
    == (viewer.roles.has(:researcher)
      and @projects.row(project) is some(row)
      and row.members.has(viewer.id))
  claim if succeeds {
    every it in result { @is_in(it.deployment, project, it.code) and @is_overlap(it) }
  }

  // No clash goes untold. This covers a list that fits on its first page.
  claim if succeeds and after is none and result.size < wanted {
    every id: Text {
      if @deployments.row(id) is some(ours) and ours.project == project {
        @lists_all_of(result, id, ours.code)
      }
    }
  }

  _ = @own_project(viewer, project)
  var rows = @deployments.all_by(it => it.project_and_code).under(project)
  if after is some(key) { rows = rows.from((project, key.0)) }

  var found = List<Overlap>(), recent = Recent.new<CodeUses>()
  for row in take rows {
    invariant every it in recent.last { it.1.code == it.0 and @are_uses(viewer, it.1) }
    invariant every it in found { @is_in(it.deployment, project, it.code) and @is_overlap(it) }
    invariant if after is none {
      every id: Text {
        if @deployments.row(id) is some(ours) and ours.project == project {
          _rest.rows_left().has(id) or @lists_all_of(found, id, ours.code)
        }
      }
    }

    (id, ours) = (row.key(), row.value())
    prove @is_in(id, project, ours.code)
    if after is some(key) and ours.code == key.0 and id < key.1 { continue }
    uses = recent.get(ours.code, () => @uses_of(viewer, ours.code))
    overlaps = @overlaps_of(viewer, uses, id, ours)
    found.append(if after is some(key) { overlaps.filter(it => it.key() > key) } else { overlaps })
    if found.size >= wanted { break }
  }

  found
}

// One code's deployments, all together and by project.
data CodeUses { code: Text, all: Calendar, by_project: Map<Text, Calendar> }

spec fn State.are_uses(self, viewer: Viewer, uses: CodeUses) -> Bool {
  @is_calendar(viewer, uses.code, uses.all) and every project: Text {
    if uses.by_project.get(project) is some(calendar) {
      @are_project_spans(project, uses.code, calendar.spans)
    } else {
      every id: Text { not @is_in(id, project, uses.code) }
    }
  }
}

// Whether these are the spans of just that project's deployments of the code.
spec fn State.are_project_spans(self, project: Text, code: Str, spans: [Span]) -> Bool {
  (every span in spans { @is_in(span.id, project, code) and @has_days_of(code, span) })
    and every id: Text {
      if @is_in(id, project, code) {
        any span in spans { span.id == id }
      }
    }
}

spec fn State.has_days_of(self, code: Str, span: Span) -> Bool {
  span.end.is_never == @never_ends(span.id)
    and every day: Date { span.covers(day) == @covers(span.id, code, day) }
}

fn State.uses_of(self, viewer: Viewer, code: Str) -> CodeUses {
  claim result.code == code and @are_uses(viewer, result)

  var by_project = Map<Text, Calendar>()
  for row in @deployments.all_with_key(it => it.code, code) {
    invariant every project: Text {
      if by_project.get(project) is some(calendar) {
        @are_project_spans(project, code, calendar.spans)
      } else {
        every id: Text {
          if @is_in(id, project, code) { _rest.rows_left().has(id) }
        }
      }
    }

    project = row.value().project
    if not by_project.has(project) { by_project.put(project, @project_calendar(project, code)) }
  }

  CodeUses { code, all: @calendar(viewer, code), by_project }
}

fn State.project_calendar(self, project: Text, code: Text) -> Calendar {
  claim @are_project_spans(project, code, result.spans)

  var spans = List<Span>()
  for row in @deployments.all_with_key(it => it.project_and_code, (project, code)) {
    invariant every span in spans {
      @is_in(span.id, project, code)
        and @has_days_of(code, span)
        and not _rest.rows_left().has(span.id)
    }

    invariant every id: Text {
      if @is_in(id, project, code) {
        _rest.rows_left().has(id) or any span in spans { span.id == id }
      }
    }

    spans.push(row.value().span(row.key(), is_hidden: false))
  }

  Calendar.of(spans)
}

// One deployment's overlaps, by project.
fn State.overlaps_of(
  self,
  viewer: Viewer,
  uses: CodeUses,
  id: Text,
  ours: Deployment,
) -> List<Overlap> {
  proved require @are_uses(viewer, uses)
    and @deployments.row(id) == some(ours)
    and ours.code == uses.code
  claim every it in result {
    it.deployment == id and it.code == ours.code and @is_overlap(it)
  }

  claim @lists_all_of(result, id, ours.code)

  // Without this, a long run of deployments that overlap nothing would each try every project.
  span = ours.span(id, is_hidden: false)
  if uses.all.shared_with(span) is none { return [] }

  var found = List<Overlap>()
  for project, calendar in uses.by_project {
    invariant every it in found {
      it.deployment == id and it.code == ours.code and @is_overlap(it)
    }

    invariant every other: Text {
      every day: Date {
        if @shares(id, ours.code, other, day) {
          _rest.has(other) or lists(found, id, ours.code, other)
        }
      }
    }

    if @overlap(span, ours.code, project, calendar) is some(overlap) { found.push(overlap) }
  }

  found.sort_by(it => it.project[..])
  found
}

fn State.overlap(self, ours: Span, code: Str, project: Text, theirs: Calendar) -> Overlap? {
  proved require @has_days_of(code, ours) and @are_project_spans(project, code, theirs.spans)
  claim if result is some(it) {
    it.deployment == ours.id and it.code == code and it.project == project and @is_overlap(it)
  } else {
    every day: Date { not @shares(ours.id, code, project, day) }
  }

  prove every day: Date {
    @shares(ours.id, code, project, day) == (ours.covers(day) and theirs.has_another(ours.id, day))
  }

  both = try theirs.shared_with(ours)
  last_day = if both.end.is_never { none } else { both.end.day }
  Overlap { deployment: ours.id, code, project, first_day: both.first_day, last_day }
}
