// Adds up sightings for a summary. Totals remember what they've counted, but only for the proofs.
import json { Json }
import ./state { Deployment, Sighting }

pub type Grouping = species | project | deployment | receiver | day

pub data Counts { key: Text?, detections: Int, deployments: Int, first: Moment?, last: Moment? }
pub data Summary { total: Counts, groups: List<Counts> }
pub Summary is Json

// A sighting, with the id and the row of the deployment that it was counted for.
pub data Counted { sighting: Sighting, id: Text, deployment: Deployment }

spec fn has_no_repeats(counted: [Counted]) -> Bool {
  every j in 0..counted.size {
    every i in 0..j { counted[i].sighting.key() != counted[j].sighting.key() }
  }
}

spec fn count_deployments(counted: [Counted]) -> Int {
  last = counted.last() else return 0
  earlier = counted[..counted.size - 1]
  count_deployments(earlier) + if earlier.any(it => it.id == last.id) { 0 } else { 1 }
}

// Whether no other deployment's sighting comes after one of this deployment's.
pub spec fn is_unbroken(counted: [Counted], id: Text) -> Bool {
  every j in 0..counted.size {
    every i in 0..j { counted[i].id != id or counted[j].id == id }
  }
}

spec fn is_last_or_new(counted: [Counted], id: Text) -> Bool {
  counted.last()?.id == some(id) or not counted.any(it => it.id == id)
}

spec fn is_earliest(first: Moment?, counted: [Counted]) -> Bool {
  at = first else return counted.is_empty()
  (any it in counted { it.sighting.time_at(0) == some(at.ms()) })
    and every it in counted { it.sighting.time_at(0) is some(other) and at.ms() <= other }
}

spec fn is_latest(last: Moment?, counted: [Counted]) -> Bool {
  at = last else return counted.is_empty()
  (any it in counted {
    it.sighting.time_at(it.sighting.readings.size - 1) == some(at.ms())
  })
    and every it in counted {
      it.sighting.time_at(it.sighting.readings.size - 1) is some(other) and other <= at.ms()
    }
}

spec fn Counts.is_of(self, counted: [Counted]) -> Bool {
  opaque
  @detections == counted.sum(it => it.sighting.readings.size)
    and @deployments == count_deployments(counted)
    and is_earliest(@first, counted)
    and is_latest(@last, counted)
}

spec fn Counted.is_in_group(self, by: Grouping?, key: Text) -> Bool {
  match by {
    none => false
    some(:species) => key == @deployment.species
    some(:project) => key == @deployment.project
    some(:deployment) => key == @id
    some(:receiver) => key == @sighting.receiver
    some(:day) => key == "{@sighting.day}"
  }
}

spec fn group_of(counted: [Counted], by: Grouping?, key: Text) -> [Counted] {
  counted.filter(it => it.is_in_group(by, key))
}

// Whether every figure in the summary comes from these sightings, each counted once.
pub spec fn Summary.is_of(self, counted: [Counted], by: Grouping?) -> Bool {
  groups_are_right = every group in @groups {
    group.key is some(key)
      and group_of(counted, by, key).size > 0
      and group.is_of(group_of(counted, by, key))
  }

  none_is_missing = every key: Text {
    group_of(counted, by, key).is_empty() or any group in @groups { group.key == some(key) }
  }

  has_no_repeats(counted)
    and @total.key is none
    and @total.is_of(counted)
    and groups_are_right
    and none_is_missing
    and @groups.all_distinct(group => group.key)
}

pub type Totals {
  pub readonly by: Grouping?,
  pub readonly counted: ProofOnly<List<Counted>> = proof_only([]),
  total: Tally = Tally {},
  groups: Map<Text, Tally> = Map(),
}
  claim has_no_repeats(@counted) and identical(@total.counted, @counted)
  claim every key: Text {
    match @groups.get(key) {
      some(tally) =>
        tally.counted.size > 0 and identical(tally.counted, group_of(@counted, @by, key))
      none => group_of(@counted, @by, key).is_empty()
    }
  }

// Whether it has the same grouping as `was`, and began by counting the same sightings.
pub spec fn Totals.extends(self, was: Totals) -> Bool {
  @by == was.by
    and was.counted.size <= @counted.size
    and identical(@counted[..was.counted.size], was.counted)
}

pub spec fn Totals.added_since(self, was: Totals) -> [Counted] {
  @counted[min(was.counted.size, @counted.size)..]
}

pub fn Totals.new(by: Grouping?) -> Totals {
  claim result.by == by and result.counted.is_empty()

  Totals { by }
}

// Every caller has to prove that it adds no batch twice, and adds each deployment's together. That
// lets a group count its deployments without keeping their ids.
pub fn Totals.add(edit self, sighting: Sighting, id: Text, deployment: Deployment) {
  proved require every it in @counted { it.sighting.key() != sighting.key() }
  proved require is_unbroken(@counted, id)
  claim @by == old @by
    and identical(@counted, old @counted + [Counted { sighting, id, deployment }])

  @total.add(sighting, id, proof_only(deployment))
  if @by is some(grouping) {
    key = group_key(grouping, sighting, id, deployment)
    proof group_is_unbroken(@counted, @by, key, id)
    @groups.get_or_insert(key, Tally {}).add(sighting, id, proof_only(deployment))
  }

  @counted = proof_only(@counted + [Counted { sighting, id, deployment }])
}

proof fn group_is_unbroken(counted: [Counted], by: Grouping?, key: Text, id: Text) {
  require is_unbroken(counted, id)
  claim is_last_or_new(group_of(counted, by, key), id)

  if counted.size > 0 { group_is_unbroken(counted[..counted.size - 1], by, key, id) }
}

pub fn Totals.summary(self) -> Summary {
  claim result.is_of(@counted, @by)

  Summary {
    total: @total.counts(none),
    groups: @groups.map((key, tally) => tally.counts(key)).sorted_by(counts => counts.key else ""),
  }
}

fn group_key(by: Grouping, sighting: Sighting, id: Str, deployment: Deployment) -> Text {
  match by {
    :species => deployment.species
    :project => deployment.project
    :deployment => id
    :receiver => sighting.receiver
    :day => "{sighting.day}"
  }
}

type Tally {
  counted: ProofOnly<List<Counted>> = proof_only([]),
  detections: Int = 0,
  deployments: Int = 0,
  last_id: Text? = none,
  first: Moment? = none,
  last: Moment? = none,
}
  claim @detections == @counted.sum(it => it.sighting.readings.size)
  claim @deployments == count_deployments(@counted) and @last_id == @counted.last()?.id
  claim is_earliest(@first, @counted) and is_latest(@last, @counted)

fn Tally.add(edit self, sighting: Sighting, id: Text, deployment: ProofOnly<Deployment>) {
  proved require is_last_or_new(@counted, id)
  claim identical(@counted, old @counted + [Counted { sighting, id, deployment }])

  (first, last) = (sighting.first_time(), sighting.last_time())
  @detections += sighting.readings.size
  if not (@last_id is some(known) and known == id) {
    @deployments += 1
    @last_id = id
  }

  @first = min(@first else first, first)
  @last = max(@last else last, last)
  @counted = proof_only(@counted + [Counted { sighting, id, deployment }])
}

fn Tally.counts(self, take key: Text?) -> Counts {
  claim result.key == old key and result.is_of(@counted)

  Counts { key, detections: @detections, deployments: @deployments, first: @first, last: @last }
}
