// Checks an hour's weather, and works out what it does to a column. The water just under the ice,
// and in the opening, is taken to be at its freezing point, apart from what the pump brings.

import ./column { Column, Joules, Material, Micrometres }

// One hour's weather, and its entry in the pump's schedule.
pub data Hour {
  // From -60 to 50.
  air_celsius: F64,
  // From 0 to 60.
  wind_metres_per_second: F64,
  // The sunlight on level ground, from 0 to 1400.
  sun_watts_per_square_metre: F64,
  // Rain or snow, as a depth of water, from 0 to 200.
  precipitation_millimetres: F64,
  // The water at the pump's intake, from 0 to 30.
  bottom_water_celsius: F64,
  is_pump_on: Bool,
}

// One of an hour's numbers.
pub type Reading = air | wind | sun | precipitation | bottom_water

// The ranges that Hour's fields promise.
pub spec fn Hour.is_in_range(self, reading: Reading) -> Bool {
  match reading {
    :air => -60.0 <= @air_celsius <= 50.0
    :wind => 0.0 <= @wind_metres_per_second <= 60.0
    :sun => 0.0 <= @sun_watts_per_square_metre <= 1400.0
    :precipitation => 0.0 <= @precipitation_millimetres <= 200.0
    :bottom_water => 0.0 <= @bottom_water_celsius <= 30.0
  }
}

pub spec fn Hour.is_possible(self) -> Bool {
  every reading: Reading { @is_in_range(reading) }
}

// Returns the first of the hour's numbers that's outside its range, or isn't a number.
pub fn Hour.bad_reading(self) -> Reading? {
  claim if result is some(reading) { not @is_in_range(reading) } else { @is_possible() }

  if not -60.0 <= @air_celsius <= 50.0 { return :air }
  if not 0.0 <= @wind_metres_per_second <= 60.0 { return :wind }
  if not 0.0 <= @sun_watts_per_square_metre <= 1400.0 { return :sun }
  if not 0.0 <= @precipitation_millimetres <= 200.0 { return :precipitation }
  if not 0.0 <= @bottom_water_celsius <= 30.0 { return :bottom_water }
  none
}

const seconds_per_hour = 3600.0

// In warmer air it rains, and the rain drains into the lake.
const warmest_snowfall_celsius = 1.0

// What the lake's mud gives to all of its ice, in watts per square metre.
const lake_bed_heat = 2.0

// The air exchanges this many watts with a square metre for each degree between them, in a calm and
// for each metre per second of wind.
const calm_transfer = 10.0
const wind_transfer = 4.0

table percent_of_sun_absorbed(material: Material) -> Int {
  :black_ice => 70
  :slush     => 60
  :snow_ice  => 50
  :snow      => 15
}

const percent_absorbed_by_water = 90.0

// The sun gets through thin layers, so all those in the top centimetre count. That's a guess.
const sunlit_depth = 10_000

// Takes a column through an hour whose readings are all in range. While the pump is on, it brings
// the column `pump_warmth` watts per square metre for each degree of the bottom water.
//
// This, `exchange_heat` and `freeze_slush` are inlined because `pass_hours` takes 15% longer
// otherwise.
pub inline fn Hour.act_on(self, edit column: Column, pump_warmth: F64) {
  // Rule 3. If the hour has made slush, then the load holds all that's below the snow under water.
  claim if column.exact_slush() > (old column).exact_slush() {
    column.depth_of_snow_under_water() >= 0
  }

  // And no hour leaves dry snow under the waterline.
  claim column.depth_of_snow_under_water() < 1000

  was_open = column.is_open()
  @exchange_heat(edit column, pump_warmth)

  // Rule 14. Snow can shield a cover from the frost until the water has melted it all. If the bare
  // water would freeze in this weather, the square ends the hour with a film of new ice. The claim
  // for this is in proved.stet.
  if column.is_open() and not was_open and @freezes_open_water(pump_warmth) { column.grow_film() }

  column.flood()
}

fn Hour.freezes_open_water(self, pump_warmth: F64) -> Bool {
  var water = Column.open_water()
  @exchange_heat(edit water, pump_warmth)
  not water.is_open()
}

// Gives a column the hour's snow, and melts or freezes it from above and below.
inline fn Hour.exchange_heat(self, edit column: Column, pump_warmth: F64) {
  claim column.exact_slush() <= (old column).exact_slush()

  snowfall = @snowfall()
  column.add_snow(snowfall)

  from_air = @heat_from_air(column)
  var from_water: Int = @heat_from_water(pump_warmth)
  if column.is_open() {
    // Open water takes the air's warmth itself, and snow that falls in chills it as it melts.
    from_water += max(from_air, 0) - snowfall * Material.snow.heat_to_melt
  } else if from_air > 0 {
    column.melt_from_above(from_air)
  }

  frost = if from_air < 0 { @freeze_slush(edit column, -from_air) } else { 0.0 }
  cold = @damping(column).net_cold(frost, F64(from_water))
  if cold < 0 { column.melt_from_below(-cold) } else { column.grow_black_ice(cold) }
}

// Returns the depth of the new snow, once it has settled.
fn Hour.snowfall(self) -> Micrometres {
  // Precipitation is snow at 1 degree or colder, and rain otherwise.
  claim if @air_celsius > 1.0 { result == 0 }
  claim if @air_celsius <= 1.0 and 0.0 <= @precipitation_millimetres <= 200.0 {
    (F64(result) - @precipitation_millimetres * 10_000.0 / 3.0).abs() <= 0.51
  }

  if @air_celsius > warmest_snowfall_celsius { return 0 }
  whole(@precipitation_millimetres * 1_000_000.0 / F64(Material.snow.density))
}

fn Hour.transfer(self) -> F64 { calm_transfer + wind_transfer * @wind_metres_per_second }

// Returns the joules per square metre that the air and the sun would give to a column whose
// surface is at its melting point. It's negative in a frost.
fn Hour.heat_from_air(self, column: Column) -> Int {
  whole((@transfer() * @air_celsius + @sun_absorbed_by(column)) * seconds_per_hour)
}

// In watts per square metre. Most of a winter's hours are dark, and those skip the layers.
fn Hour.sun_absorbed_by(self, column: Column) -> F64 {
  if @sun_watts_per_square_metre == 0.0 { return 0.0 }

  percent = column.mean_of_top(sunlit_depth, percent_of_sun_absorbed) else percent_absorbed_by_water
  @sun_watts_per_square_metre * (percent / 100.0)
}

// How many times less heat the highest liquid water loses than a bare surface would. That grows as
// it freezes, since the new ice insulates it too.
type Damping { at_first: F64, per_joule: F64 }

fn Hour.damping(self, column: Column) -> Damping {
  Damping {
    at_first: 1.0 + @transfer() * column.insulation(),
    per_joule: @transfer() * column.insulation_per_joule(),
  }
}

// Returns the joules that go into new ice, or if it's negative, into melting. `frost` is what a
// bare surface would lose, and `warmth` is what the water brings.
//
// Ice that grows damps the frost by half of its new thickness, on average. So this solves
// cold = frost / (at_first + per_joule * cold / 2) - warmth, which is Stefan's law.
fn Damping.net_cold(self, frost: F64, warmth: F64) -> Int {
  surplus = frost - warmth * @at_first
  if surplus <= 0.0 { return whole(surplus / @at_first) }

  linear = @at_first + @per_joule * warmth / 2.0
  whole(2.0 * surplus / (linear + (linear * linear + 2.0 * @per_joule * surplus).sqrt()))
}

// Freezes the layers of slush from the top down, and returns the frost that's left for the lake.
// `frost` is what a bare surface would lose. Less of it gets through to each deeper layer.
inline fn Hour.freeze_slush(self, edit column: Column, frost: Joules) -> F64 {
  claim column.exact_slush() <= (old column).exact_slush()

  var frost_left = F64(frost)
  while column.has_slush() {
    damping = @damping(column)
    cold = damping.net_cold(frost_left, 0.0)
    unused = column.freeze_top_slush(cold)
    if unused == 0 { return 0.0 }

    used = F64(cold - unused)
    frost_left -= used * (damping.at_first + damping.per_joule * used / 2.0)
  }

  frost_left
}

fn Hour.heat_from_water(self, pump_warmth: F64) -> Joules {
  from_pump = if @is_pump_on { pump_warmth * @bottom_water_celsius } else { 0.0 }
  whole((lake_bed_heat + from_pump) * seconds_per_hour)
}

fn whole(amount: F64) -> Int {
  amount.round().to_int() else panic("the readings are in range")
}
