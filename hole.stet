// A copy of just the swimming hole, for trying out the pump's hours. No column affects another, so
// the rest of the lake has no bearing on the chopping.

import ./chopping
import ./patch { Patch }
import ./weather { Hour }

// Patches that are exactly alike stay so in any weather, so one of them stands for all. In a large
// hole, most have the same warmth as the one before, or none.
type Group { patch: Patch, count: Size }

pub type Hole { groups: List<Group> }

pub fn Hole.new(patches: [Patch]) -> Hole {
  var groups = List<Group>()
  for patch in patches {
    if groups.last() is some(last) and last.patch.is_same_as(patch) {
      groups[groups.size - 1].count += 1
    } else {
      groups.push(Group { patch, count: 1 })
    }
  }

  Hole { groups }
}

// Takes the hole through an hour whose readings are all in range.
pub fn Hole.pass(edit self, hour: Hour) {
  for edit group in @groups { group.patch.pass(hour) }
}

// Returns how long it would take to chop the hole now.
pub fn Hole.minutes(self) -> Int {
  covered = @groups.sum(group => if group.patch.column.is_open() { 0 } else { group.count })
  chopping.minutes_for(covered, @groups.sum(group => group.count * group.patch.column.weight()))
}
