// This file is only here for its proof, and nothing calls it. A claim can't make calls that edit a
// column, so a rule that compares two such calls goes on a function that makes them both.

import ./column { Column }
import ./weather { Hour }

// Gives the same hour, and the same warmth from the pump, to open water and to any cover.
pub fn act_on_water_and_cover(
  hour: Hour,
  pump_warmth: F64,
  edit water: Column,
  edit cover: Column,
) {
  // Rule 14. If an hour freezes a square's open water, no such hour opens it again, whatever has
  // come to cover it since.
  claim if (old water).is_open() and not water.is_open() { not cover.is_open() }

  hour.act_on(edit water, pump_warmth)
  hour.act_on(edit cover, pump_warmth)
}
