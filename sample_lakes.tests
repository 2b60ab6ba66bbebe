// The lakes, and the ways to look at one, that the tests of the library's calls share.

import ./avanto { Lake, Profile }
import ./samples { at, example_site }

pub fn chopped_lake() -> Lake {
  var lake = Lake.new(example_site())
  _ = lake.chop()
  lake
}

pub fn profile_at(lake: Lake, east: F64, north: F64) -> Profile {
  :lake(profile) = lake.spot_at(at(east, north)) else panic("the test's point is in the lake")
  profile
}

pub fn open_area(lake: Lake) -> F64 {
  :open(shape) = lake.opening() else panic("the test expects an opening")
  shape.square_metres
}
