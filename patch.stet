// A square that the pump's current or the volunteers can reach.

import ./column { Column }
import ./weather { Hour }

pub data Patch { column: Column, pump_warmth: F64 = 0.0, is_in_hole: Bool = false }

// Takes the patch through an hour whose readings are all in range.
pub fn Patch.pass(edit self, hour: Hour) { hour.act_on(edit @column, @pump_warmth) }
