import ./column { Layer }
import ./samples { AnyHour, dry_column, hour_at, pumping_at, snowing_at }

fn after_hours(count: Int, hour: Hour, take start: Column, pump_warmth: F64 = 0.0) -> Column {
  var column = start
  for _ in 0..count { hour.act_on(edit column, pump_warmth) }
  column
}

fn with_reading(reading: Reading, value: F64) -> Hour {
  hour = hour_at(-5.0)
  match reading {
    :air => Hour { ..hour, air_celsius: value }
    :wind => Hour { ..hour, wind_metres_per_second: value }
    :sun => Hour { ..hour, sun_watts_per_square_metre: value }
    :precipitation => Hour { ..hour, precipitation_millimetres: value }
    :bottom_water => Hour { ..hour, bottom_water_celsius: value }
  }
}

test "a reading is accepted to the ends of its range, and no further" {
  (reading, low, high) = each(
    (Reading.air, -60.0, 50.0),
    (Reading.wind, 0.0, 60.0),
    (Reading.sun, 0.0, 1400.0),
    (Reading.precipitation, 0.0, 200.0),
    (Reading.bottom_water, 0.0, 30.0),
  )

  for good in [low, high] { expect with_reading(reading, good).bad_reading() is none }
  for bad in [low - 0.01, high + 0.01, F64.infinity(), 0.0 / 0.0] {
    expect with_reading(reading, bad).bad_reading() == reading
  }
}

// Stefan's law with a layer of air gives h = sqrt(2 k F / (rho L) + (k / H)^2) - k / H, for F
// degree-seconds of frost. It leaves out the lake bed, whose 2 W/m2 melt up to 0.57 mm a day.
test "bare ice grows as Stefan's law says" {
  (days, frost) = each((1, 20.0), (10, 10.0), (60, 15.0))
  air_layer = 2.2 / 20.0
  growth = 2.0 * 2.2 * frost * F64(days) * 86_400.0 / (917.0 * 334_000.0)
  expected = (growth + air_layer * air_layer).sqrt() - air_layer

  metres = F64(after_hours(24 * days, hour_at(-frost), Column.open_water()).total()) / 1e6
  expect expected - 0.00057 * F64(days) < metres < expected * 1.01
}

// By the same law, an hour of this gale makes 26.0 mm of ice, less 0.02 for the lake bed.
test "open water doesn't outgrow older ice in a freezing gale" {
  gale = Hour { ..hour_at(-30.0), wind_metres_per_second: 30.0 }
  refrozen = after_hours(1, gale, Column.open_water()).total()
  expect refrozen < after_hours(1, gale, dry_column(10_000)).total()
  expect 25_940 <= refrozen <= 25_964
}

// 10 degrees across 1/20 + 0.3/2.2 + 0.046/0.23 m2K/W is 25.9 W/m2, less the lake bed's 2.
test "snow slows the ice's growth" {
  expect after_hours(1, hour_at(-10.0), dry_column(300_000, snow: 46_000)).black_ice == 300_280
  expect after_hours(1, hour_at(-10.0), dry_column(300_000)).black_ice == 300_607
}

test "a heavy snowfall makes slush, which has to freeze before the black ice grows again" {
  flooded = after_hours(20, snowing_at(0.0), dry_column(200_000))
  expect flooded.layers().map(layer => layer.material) == [:black_ice, :slush, :snow]
  expect flooded.slush() + flooded.snow == 200_000

  // The lake bed melts 23 micrometres an hour, so the column sinks and a film of its snow floods.
  freezing = after_hours(48, hour_at(-20.0), flooded)
  expect freezing.layers().map(layer => layer.material)
    == [:black_ice, :slush, :snow_ice, :slush, :snow]
  expect freezing.layers()[3].thickness <= 5
  expect freezing.black_ice < flooded.black_ice

  frozen = after_hours(24 * 20, hour_at(-20.0), freezing)
  expect frozen.layers().map(layer => layer.material) == [:black_ice, :snow_ice, :snow]
  expect frozen.black_ice > flooded.black_ice
}

test "a film of slush doesn't let the frost skip the ice under it" {
  filmed = after_hours(1, hour_at(0.0), dry_column(300_000, snow: 83_000))
  expect filmed.slush() == 4

  growth = after_hours(1, hour_at(-10.0), filmed).black_ice - filmed.black_ice
  dry_growth = after_hours(1, hour_at(-10.0), dry_column(300_000, snow: 83_000)).black_ice - 300_000
  expect dry_growth - 3 <= growth < dry_growth
}

test "rain and meltwater make no slush" {
  rain = Hour { ..hour_at(1.5), precipitation_millimetres: 20.0 }
  column = after_hours(10, rain, dry_column(300_000, snow: 50_000))
  expect column.slush() == 0 and column.snow == 50_000 - 10 * 1080
}

test "snow in open water helps it to freeze" {
  expect after_hours(1, hour_at(0.0), Column.open_water()).is_open()
  expect after_hours(1, snowing_at(0.0), Column.open_water()).layers().size == 1
}

test "the sun melts dark ice faster than snow" {
  sunny = Hour { ..hour_at(0.0), sun_watts_per_square_metre: 400.0 }
  expect after_hours(1, sunny, dry_column(300_000)).black_ice == 300_000 - 3294 - 23
  expect after_hours(1, sunny, dry_column(300_000, snow: 50_000)).snow == 50_000 - 2160
}

// Has 300 mm of black ice, and 30 mm of slush from which the snow has melted.
fn bare_slush() -> Column {
  var column = dry_column(300_000, snow: 123_000)
  column.flood()
  column.melt_from_above(93_000 * 100)
  column
}

fn bare_snow_ice() -> Column { dry_column(300_000, snow_ice: 50_000) }

// An hour of 400 W/m2 is 1440 kJ/m2. A millimetre of slush takes 100 of them, and of snow ice 300.
test "slush absorbs 60% of the sun, and snow ice 50%" {
  sunny = Hour { ..hour_at(0.0), sun_watts_per_square_metre: 400.0 }
  expect after_hours(1, sunny, bare_slush()).slush() == 30_000 - 8640
  expect after_hours(1, sunny, bare_snow_ice()).layers()[1].thickness == 50_000 - 2400
}

// At -10 degrees the air takes 200 W/m2, and the lake bed gives 2. A loss of 18 W/m2 for an hour
// makes 211 micrometres of ice.
test "open water absorbs 90% of the sun" {
  (sun, ice) = each((220.0, 0), (200.0, 211))
  sunny = Hour { ..hour_at(-10.0), sun_watts_per_square_metre: sun }
  expect after_hours(1, sunny, Column.open_water()).total() == ice
}

// 3 mm of water make 10 mm of snow, and the air melts 0.72 mm for each degree.
test "precipitation is snow at 1 degree, and rain just above that" {
  expect after_hours(1, snowing_at(1.0), dry_column(300_000, snow: 20_000)).snow == 30_000 - 720
  expect after_hours(1, snowing_at(1.000001), dry_column(300_000, snow: 20_000)).snow
    == 20_000 - 720
}

// At -10 degrees the air takes 200 W/m2 from open water. The lake bed gives 2, and the pump the
// rest.
test "the water stays open just when the pump makes up for the frost" {
  expect after_hours(24, pumping_at(-10.0), Column.open_water(), 66.0).is_open()
  expect not after_hours(24, pumping_at(-10.0), Column.open_water(), 65.0).is_open()
  expect not after_hours(24, hour_at(-10.0), Column.open_water(), 66.0).is_open()
}

test "the pump can thin ice until its snow floods it" {
  expect after_hours(48, hour_at(-2.0), dry_column(300_000, snow: 80_000), 30.0).slush() == 0
  expect after_hours(48, pumping_at(-2.0), dry_column(300_000, snow: 80_000), 30.0).slush() > 0
}

test "no ice grows in a thaw, and none melts in a hard frost" (hours: List<AnyHour>) {
  var column = dry_column(100_000)
  for any_hour in hours {
    before = column
    any_hour.hour().act_on(edit column, 0.0)
    if any_hour.air > 1 { expect column.ice() <= before.ice() }

    // The lake bed may still take its 24 micrometres.
    if any_hour.air < 0 and any_hour.sun == 0 { expect column.ice() >= before.ice() - 24 }
  }
}

type BareIce = Int where 0 <= it <= 30_000
type Frost = Int where 1 <= it <= 60

fn AnyHour.dark_dry_frost(self, frost: Frost) -> Hour {
  Hour {
    ..@hour(),
    air_celsius: -F64(frost),
    sun_watts_per_square_metre: 0.0,
    precipitation_millimetres: 0.0,
  }
}

// Snow is left out, since it really can hold the older ice back.
test "no dry frost lets chopped or pumped ice overtake the lake's" (
  any_hour: AnyHour,
  frost: Frost,
  thinner: BareIce,
  lead: BareIce,
  pump_warmth: PumpWarmth,
) {
  hour = any_hour.dark_dry_frost(frost)
  lake = after_hours(1, hour, dry_column(thinner + lead))
  for warmth in [0, pump_warmth] {
    expect after_hours(1, hour, dry_column(thinner), F64(warmth)).ice() <= lake.ice()
  }
}

// A plain heat budget for an hour. It works on a list of layers, and has numbers of its own.
data Properties { joules_to_melt: F64, sun_absorbed: F64, conductivity: F64 }

// Frost only passes through slush once that has frozen, so it conducts as snow ice does.
table properties_of(material: Material) -> Properties {
  :black_ice => Properties { joules_to_melt: 306.0, sun_absorbed: 0.7, conductivity: 2.2 }
  :snow_ice  => Properties { joules_to_melt: 300.0, sun_absorbed: 0.5, conductivity: 2.0 }
  :slush     => Properties { joules_to_melt: 100.0, sun_absorbed: 0.6, conductivity: 2.0 }
  :snow      => Properties { joules_to_melt: 100.0, sun_absorbed: 0.15, conductivity: 0.23 }
}

fn joules_to_melt(layers: [Layer]) -> F64 {
  var joules = 0.0
  for layer in layers {
    joules += F64(layer.thickness) * properties_of(layer.material).joules_to_melt
  }

  joules
}

// Looks at each micrometre of the top centimetre.
fn sun_absorbed_by(layers: [Layer]) -> F64 {
  var shares = 0.0, count = 0
  for layer in reverse layers {
    for _ in 0..layer.thickness {
      if count == 10_000 { break }
      shares += properties_of(layer.material).sun_absorbed
      count += 1
    }
  }

  if count == 0 { 0.9 } else { shares / F64(count) }
}

// Finds by halving how many joules some degree-seconds of frost draw. All but `offset` of them make
// ice, which adds `per_joule` to the resistance for each. On average, half of that is there.
fn joules_through(degree_seconds: F64, resistance: F64, per_joule: F64, offset: F64) -> F64 {
  var low = 0.0, high = degree_seconds / resistance
  while high - low > 0.001 {
    joules = (low + high) / 2.0
    needed = joules * (resistance + max(joules - offset, 0.0) * per_joule / 2.0)
    if needed > degree_seconds { high = joules } else { low = joules }
  }

  low
}

// Returns the joules that a frost draws through the layers in an hour. It spends as long on each
// layer of slush as that takes to freeze, and the rest on the lake.
fn joules_drawn(layers: [Layer], bare_watts: F64, transfer: F64, from_water: F64) -> F64 {
  var drawn = 0.0, degree_seconds = 3600.0 * bare_watts / transfer, resistance = 1.0 / transfer
  for layer in reverse layers {
    own = F64(layer.thickness) / 1e6 / properties_of(layer.material).conductivity
    if layer.material is :slush {
      joules = 200.0 * F64(layer.thickness)
      needed = joules * (resistance + own / 2.0)
      if needed >= degree_seconds {
        return drawn + joules_through(degree_seconds, resistance, own / joules, 0.0)
      }

      drawn += joules
      degree_seconds -= needed
    }

    resistance += own
  }

  drawn + joules_through(degree_seconds, resistance, 1e-6 / 306.0 / 2.2, from_water)
}

// Returns the joules that it should take to melt the layers after the hour.
fn budget_after(hour: Hour, before: [Layer], pump_warmth: F64) -> F64 {
  snow = if hour.air_celsius <= 1.0 {
    (hour.precipitation_millimetres * 1e3 / 0.3).round()
  } else {
    0.0
  }

  var layers = copy before
  if snow > 0.0 and not layers.is_empty() {
    layers.push(Layer { material: :snow, thickness: snow.to_int() else panic("it's in range") })
  }

  transfer = 10.0 + 4.0 * hour.wind_metres_per_second
  watts = transfer * hour.air_celsius + sun_absorbed_by(layers) * hour.sun_watts_per_square_metre
  pump_watts = if hour.is_pump_on { pump_warmth * hour.bottom_water_celsius } else { 0.0 }
  from_below = (2.0 + pump_watts) * 3600.0
  chill = if layers.is_empty() { 100.0 * snow } else { 0.0 }
  from_above = if watts >= 0.0 {
    watts * 3600.0
  } else {
    -joules_drawn(layers, -watts, transfer, from_below - chill)
  }

  max(0.0, joules_to_melt(before) + 100.0 * snow - from_above - from_below)
}

// Has 100 micrometres of slush under a thick crust, and then 30 more under the snow. An hour's
// frost can freeze through both.
fn two_films_of_slush() -> Column {
  var column = dry_column(300_000, snow: 123_000)
  column.flood()
  _ = column.freeze_top_slush(29_900 * 200)
  column.add_snow(40)
  column.flood()
  column
}

fn bare_crust(thickness: Micrometres) -> Column {
  var column = bare_slush()
  _ = column.freeze_top_slush(thickness * 200)
  column
}

// Has a micrometre of black ice under some slush, and then any crust and the snow.
fn flooded_skin(snow: Micrometres, crust: Micrometres) -> Column {
  var column = dry_column(1, snow: snow)
  column.flood()
  _ = column.freeze_top_slush(crust * 200)
  column
}

// Tries an hour on every kind of surface, and on ice that's thin enough to melt through.
fn compare_with_budget(hour: Hour, pump_warmth: F64) {
  dry = [Column.open_water(), dry_column(300_000), dry_column(300_000, snow: 900), bare_snow_ice()]
  wet = [bare_slush(), bare_crust(1), bare_crust(29_900), two_films_of_slush()]
  thin = [
    dry_column(10, snow: 1000),
    dry_column(2000, snow: 50_000),
    flooded_skin(9000, 0),
    flooded_skin(4000, 500),
  ]
  for before in dry[..] + wet[..] + thin[..] {
    after = after_hours(1, hour, before, pump_warmth)

    // Up to a micrometre of ice is lost to rounding at the top, and another at the bottom.
    error = joules_to_melt(after.layers()) - budget_after(hour, before.layers(), pump_warmth)
    expect error.abs() <= 2.0 * 306.0

    // If open water would freeze, then no cover gives way to it.
    if budget_after(hour, [], pump_warmth) > 307.0 { expect not after.is_open() }
  }
}

type PumpWarmth = Int where 0 <= it <= 200

test "any hour agrees with a plain heat budget" (hour: AnyHour, pump_warmth: PumpWarmth) {
  compare_with_budget(hour.hour(), F64(pump_warmth))
}

// Generated hours seldom have a dry frost.
test "ordinary winter hours agree with a plain heat budget" {
  hour = Hour {
    air_celsius: each(-30.0, -4.5, -0.5, 0.0, 1.0, 6.0),
    wind_metres_per_second: each(0.0, 7.5),
    sun_watts_per_square_metre: each(0.0, 250.0),
    precipitation_millimetres: each(0.0, 0.5),
    bottom_water_celsius: 3.5,
    is_pump_on: each(false, true),
  }

  compare_with_budget(hour, 40.0)
}

// The air takes 336 W/m2 from open water, and melting the snow takes 185. The water brings 452.
test "a cover that melts away while open water would freeze leaves a micrometre of black ice" {
  hour = Hour { ..pumping_at(-8.0), wind_metres_per_second: 8.0, precipitation_millimetres: 2.0 }
  cover = each(dry_column(500), flooded_skin(400, 0))
  expect after_hours(1, hour, Column.open_water(), 150.0).total() > 500
  expect after_hours(1, hour, cover, 150.0) == dry_column(1)

  // With 542 W/m2, the water would stay open.
  expect after_hours(1, hour, cover, 180.0).is_open()
}

// The pump's warmth goes from too little to keep any of these open, to enough for them all.
test "in steady weather, a square that has frozen over stays closed" {
  hour = Hour {
    ..pumping_at(each(-20.0, -8.0, -1.0)),
    wind_metres_per_second: each(0.0, 8.0, 30.0),
    sun_watts_per_square_metre: each(0.0, 300.0),
    precipitation_millimetres: each(0.0, 0.1, 2.0),
  }

  for pump_warmth in 0..1000 by 5 {
    var column = Column.open_water()
    for _ in 0..12 {
      was_open = column.is_open()
      hour.act_on(edit column, F64(pump_warmth))
      expect was_open or not column.is_open()
    }
  }
}

type Trace = Int where 1 <= it <= 30

// Each micrometre of snow takes 100 J/m2 to melt, and may turn away a ten-thousandth of the sun.
// There's no frost here, since snow insulates too.
test "a trace of snow changes the sun's melting by only a trace" (
  any_hour: AnyHour,
  trace: Trace,
  ice: BareIce,
  snow: BareIce,
) {
  hour = Hour { ..any_hour.hour(), air_celsius: F64(max(any_hour.air, 0)) }
  sun_on_trace = F64(any_hour.sun * 3600 * trace) / 10_000.0
  dry = [dry_column(10_000 + ice), dry_column(10_000 + ice, snow: snow), bare_snow_ice()]
  for bare in dry[..] + [bare_slush(), bare_crust(ice), two_films_of_slush()] {
    var dusted = copy bare
    dusted.add_snow(trace)
    left = [dusted, bare].map(before => joules_to_melt(after_hours(1, hour, before).layers()))
    expect (left[0] - left[1]).abs() <= sun_on_trace + 100.0 * F64(trace) + 2.0 * 306.0
  }
}

// Returns the joules that a dark frost draws in an hour, by freezing one micrometre after another
// and timing each. It leaves out the lake bed.
fn joules_drawn_slowly(layers: [Layer], hour: Hour) -> F64 {
  var drawn = 0.0, seconds = 0.0, resistance = 1.0 / (10.0 + 4.0 * hour.wind_metres_per_second)
  lake = Layer { material: :black_ice, thickness: 1_000_000 }
  for index, layer in reverse [lake][..] + layers {
    step = 1e-6 / properties_of(layer.material).conductivity
    if index > 0 and layer.material is not :slush {
      resistance += F64(layer.thickness) * step
      continue
    }

    joules = if index > 0 { 200.0 } else { 306.0 }
    for _ in 0..layer.thickness {
      seconds += joules * (resistance + step / 2.0) / -hour.air_celsius
      if seconds > 3600.0 { return drawn }
      resistance += step
      drawn += joules
    }
  }

  panic("no hour freezes a metre of ice")
}

test "any frost draws the heat that it would a micrometre at a time" (
  any_hour: AnyHour,
  frost: Frost,
  ice: BareIce,
) {
  hour = any_hour.dark_dry_frost(frost)
  for before in [dry_column(ice), Column.open_water(), bare_slush(), two_films_of_slush()] {
    // A negative warmth cancels the lake bed's 2 W/m2.
    still = Hour { ..hour, bottom_water_celsius: 1.0, is_pump_on: true }
    after = after_hours(1, still, before, -2.0)
    drawn = joules_to_melt(after.layers()) - joules_to_melt(before.layers())
    expect (drawn - joules_drawn_slowly(before.layers(), hour)).abs() <= 306.0
  }
}
