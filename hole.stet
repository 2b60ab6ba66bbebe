// A copy of just the swimming hole, for trying out the pump's hours. No column affects another, so
// the rest of the lake has no bearing on the chopping.

import ./chopping
import ./patch { Patch }
import ./weather { Hour }

pub type Hole { patches: List<Patch> }

pub fn Hole.new(patches: [Patch]) -> Hole { Hole { patches } }

// Takes the hole through an hour whose readings are all in range.
pub fn Hole.pass(edit self, hour: Hour) {
  for edit patch in @patches { patch.pass(hour) }
}

// Returns how long it would take to chop the hole now.
pub fn Hole.minutes(self) -> Int {
  chopping.work_for(@patches.map(patch => patch.column)).minutes
}
