// A copy of just the swimming hole, for trying out the pump's hours. No column affects another, so
// the rest of the lake has no bearing on the chopping.

import ./chopping
import ./column { Column }
import ./weather { Hour }

pub data HoleSquare { column: Column, pump_warmth: F64 }

pub type Hole { squares: List<HoleSquare> }

pub fn Hole.new(squares: [HoleSquare]) -> Hole { Hole { squares } }

// Takes the hole through an hour whose readings are all in range.
pub fn Hole.pass(edit self, hour: Hour) {
  for edit square in @squares { hour.act_on(edit square.column, square.pump_warmth) }
}

// Returns how long it would take to chop the hole now.
pub fn Hole.minutes(self) -> Int {
  chopping.work_for(@squares.map(square => square.column)).minutes
}
