// The planner's copy of the swimming hole, for trying out the pump's hours. No column affects
// another, so the rest of the lake has no bearing on the chopping.

import ./chopping
import ./patch { Patch, minutes_to_chop }
import ./weather { Hour }

// Patches that are exactly alike stay so in any weather, so one of them stands for all. In a large
// hole, most have the same warmth as the one before, or none.
type Group { patch: Patch, count: Size }

pub type TrialHole { groups: List<Group> }

// Lists all the patches that the groups stand for.
pub spec fn TrialHole.patches(self) -> [Patch] { ungrouped(@groups) }

spec fn ungrouped(groups: [Group]) -> [Patch] {
  last = groups.last() else return []
  ungrouped(groups[..groups.size - 1]) + copies(last.patch, last.count)
}

spec fn copies(patch: Patch, count: Int) -> [Patch] {
  if count <= 0 { [] } else { copies(patch, count - 1) + [patch] }
}

pub fn TrialHole.new(patches: [Patch]) -> TrialHole {
  claim identical(result.patches(), patches)

  var groups = List<Group>()
  for at, patch in patches {
    invariant identical(ungrouped(groups), patches[..at])

    if groups.last() is some(last) and last.patch.is_same_as(patch) {
      groups[groups.size - 1].count += 1
    } else {
      groups.push(Group { patch, count: 1 })
    }
  }

  TrialHole { groups }
}

// Takes the hole through an hour whose readings are all in range.
pub fn TrialHole.pass(edit self, hour: Hour) {
  claim identical(@patches(), (old self).patches().map(patch => patch.after(hour)))

  for edit group in @groups { group.patch.pass(hour) }
  proof groups_stay_alike(old @groups, @groups, hour)
}

// Returns how long it would take to chop the hole now.
pub fn TrialHole.minutes(self) -> Int {
  claim result == minutes_to_chop(@patches())

  proof groups_add_up(@groups)
  covered = @groups.sum(group => if group.patch.column.is_open() { 0 } else { group.count })
  chopping.minutes_for(covered, @groups.sum(group => group.count * group.patch.column.weight()))
}

proof fn groups_stay_alike(before: [Group], after: [Group], hour: Hour) {
  require after.size == before.size
  require every at, group in before {
    after[at].count == group.count and identical(after[at].patch, group.patch.after(hour))
  }

  claim identical(ungrouped(after), ungrouped(before).map(patch => patch.after(hour)))

  if before.last() is some(last) {
    groups_stay_alike(before[..before.size - 1], after[..after.size - 1], hour)
    copies_stay_alike(last.patch, last.count, hour)
  }
}

proof fn copies_stay_alike(original: Patch, count: Int, hour: Hour) {
  claim identical(
    copies(original.after(hour), count),
    copies(original, count).map(patch => patch.after(hour)),
  )

  if count > 0 { copies_stay_alike(original, count - 1, hour) }
}

proof fn groups_add_up(groups: [Group]) {
  spec columns = ungrouped(groups).map(patch => patch.column)

  claim columns.count(column => not column.is_open())
    == groups.sum(group => if group.patch.column.is_open() { 0 } else { group.count })
  claim columns.sum(column => column.exact_weight())
    == groups.sum(group => group.count * group.patch.column.exact_weight())

  if groups.last() is some(last) {
    groups_add_up(groups[..groups.size - 1])
    copies_add_up(last.patch, last.count)
  }
}

proof fn copies_add_up(original: Patch, count: Size) {
  spec columns = copies(original, count).map(patch => patch.column)

  claim columns.count(column => not column.is_open())
    == if original.column.is_open() { 0 } else { count }
  claim columns.sum(column => column.exact_weight()) == count * original.column.exact_weight()

  if count > 0 { copies_add_up(original, count - 1) }
}
