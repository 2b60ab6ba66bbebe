// A square that the current or the volunteers can reach, or that an earlier pump has changed.

import ./chopping
import ./column { Column }
import ./weather { Hour }

pub data Patch {
  column: Column,
  pump_warmth: F64 = 0.0,
  is_in_hole: Bool = false,
  // It's outside both the current and the hole, and is only followed because its ice differs.
  is_left_behind: Bool = false,
}

// Says whether the patch is ordinary lake again, and will stay so in any weather.
pub fn Patch.has_recovered(self, undisturbed: Column) -> Bool {
  @is_left_behind and @column == undisturbed
}

// Takes the patch through an hour whose readings are all in range.
pub inline fn Patch.pass(edit self, hour: Hour) { hour.act_on(edit @column, @pump_warmth) }

// The same for claims, which can't edit. To a proof, it's none if `pass` doesn't return.
fn Patch.passed(take self, hour: Hour) -> Patch? {
  @pass(hour)
  self
}

pub spec fn Patch.after(self, hour: Hour) -> Patch { @passed(hour) else self }

pub spec fn Patch.after_all(self, hours: [Hour]) -> Patch {
  last = hours.last() else return self
  @after_all(hours[..hours.size - 1]).after(last)
}

// What these patches become, if each goes through all the hours by itself.
pub spec fn patches_after(patches: [Patch], hours: [Hour]) -> [Patch] {
  last = hours.last() else return patches
  patches_after(patches, hours[..hours.size - 1]).map(patch => patch.after(last))
}

pub spec fn minutes_to_chop(patches: [Patch]) -> Int {
  chopping.exact_minutes(patches.map(patch => patch.column))
}

pub fn Patch.is_same_as(self, other: Patch) -> Bool {
  claim if result { identical(self, other) }

  @column == other.column
    and @pump_warmth.bits() == other.pump_warmth.bits()
    and @is_in_hole == other.is_in_hole
    and @is_left_behind == other.is_left_behind
}
