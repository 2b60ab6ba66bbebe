// A square that the current or the volunteers can reach, or that an earlier pump has changed.

import ./chopping
import ./column { Column }
import ./weather { Hour }

// Why the lake follows a square. One that's in the hole is `in_hole`, whether or not the current
// covers it. One that's `left_behind` is outside both, and is only followed while its ice differs.
pub type Role = in_hole | in_current | left_behind

pub data Patch { column: Column, pump_warmth: F64 = 0.0, role: Role }

// Says whether the patch is ordinary lake again, and will stay so in any weather.
pub fn Patch.has_recovered(self, undisturbed: Column) -> Bool {
  @role is :left_behind and @column == undisturbed
}

// Takes the patch through an hour whose readings are all in range.
pub inline fn Patch.pass(edit self, hour: Hour) { hour.act_on(edit @column, @pump_warmth) }

// The same for claims, which can't edit. To a proof, it's none if `pass` doesn't return.
fn Patch.passed(take self, hour: Hour) -> Patch? {
  @pass(hour)
  self
}

pub spec fn Patch.after(self, hour: Hour) -> Patch { @passed(hour) else self }

pub spec fn Patch.after_all(self, hours: [Hour]) -> Patch {
  last = hours.last() else return self
  @after_all(hours[..hours.size - 1]).after(last)
}

// What these patches become, if each goes through all the hours by itself.
pub spec fn patches_after(patches: [Patch], hours: [Hour]) -> [Patch] {
  last = hours.last() else return patches
  patches_after(patches, hours[..hours.size - 1]).map(patch => patch.after(last))
}

pub spec fn minutes_to_chop(patches: [Patch]) -> Int {
  chopping.exact_minutes(patches.map(patch => patch.column))
}

pub fn Patch.is_same_as(self, other: Patch) -> Bool {
  claim if result { identical(self, other) }

  @column == other.column
    and @pump_warmth.bits() == other.pump_warmth.bits()
    and @role == other.role
}
