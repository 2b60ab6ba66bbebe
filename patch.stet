// A square that the pump's current or the volunteers can reach.

import ./column { Column }
import ./weather { Hour }

pub data Patch { column: Column, pump_warmth: F64 = 0.0, is_in_hole: Bool = false }

// Takes the patch through an hour whose readings are all in range.
pub fn Patch.pass(edit self, hour: Hour) { hour.act_on(edit @column, @pump_warmth) }

pub fn Patch.is_same_as(self, other: Patch) -> Bool {
  @column == other.column
    and @pump_warmth.bits() == other.pump_warmth.bits()
    and @is_in_hole == other.is_in_hole
}
