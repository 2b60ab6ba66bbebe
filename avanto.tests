import ./sample_lakes { chopped_lake, open_area, profile_at }
import ./samples { AnyHour, at, example_site, hour_at, pumping_at, rectangle, small_site, stack }

// This is for two_ponds.tests, which can't see a lake's fields.
pub fn is_followed(lake: Lake, square: Square) -> Bool { lake.patches.has(square) }

fn lake_after(count: Size, hour: Hour, take place: Site = small_site()) -> Lake {
  var lake = Lake.new(place)
  lake.pass_hours(List.filled(count, hour))
  lake
}

test "a bad site is refused" {
  expect Lake.new(Site { ..example_site(), dock: [] }) fails :bad_dock
}

test "a spot is off the map, land, dock or lake" {
  lake = Lake.new(small_site())
  expect lake.spot_at(at(0.0 / 0.0, 0.0)) == :off_map
  expect lake.spot_at(at(5.0, -1.0)) == :land
  expect lake.spot_at(at(0.0, 7.0)) == :dock

  layers: List<Layer> = [Layer { material: :black_ice, thickness: 200_000 }]
  expect profile_at(lake, 0.0, 9.0) == Profile { layers, total: 200_000, hazard: :untested_ice }
}

test "with the pump off, the whole lake freezes alike" {
  lake = lake_after(24, hour_at(-10.0))
  expect lake.undisturbed_profile().total > 200_000
  expect profile_at(lake, 0.0, 9.0) == lake.undisturbed_profile()
}

test "the pump opens the ice above it, thins it further out, and leaves the rest alone" {
  lake = lake_after(72, pumping_at(-5.0))
  expect profile_at(lake, 0.0, 9.0).hazard == :open_water
  expect profile_at(lake, 0.0, 12.0).hazard == :thinned_ice
  expect profile_at(lake, 0.0, 12.0).total < profile_at(lake, 0.0, 13.0).total
  expect profile_at(lake, 0.0, 15.0) == lake_after(72, hour_at(-5.0)).undisturbed_profile()
}

test "the current passes under the dock" {
  pump = site.Pump { ..small_site().pump, position: at(-1.5, 4.0) }
  lake = lake_after(1, pumping_at(-5.0), Site { ..small_site(), pump })
  expect profile_at(lake, 1.5, 4.0).hazard == :thinned_ice
}

// A week's pumping beside a wall at 45 degrees, which is this wide from west to east.
fn lake_with_wall(width: F64) -> Lake {
  wall: List<Point> = [at(12.3, 0.0), at(-2.7, 15.0), at(-2.7 + width, 15.0), at(12.3 + width, 0.0)]
  shore = [at(500.0, 0.0), at(500.0, 800.0), at(-500.0, 800.0), at(-500.0, 0.0)]
  hour = Hour { ..pumping_at(-5.0), wind_metres_per_second: 3.0 }
  lake_after(168, hour, Site { ..example_site(), shoreline: wall + shore })
}

// Straight across, they're 28 and 35 cm wide.
test "a thin slanting wall turns the current as a thicker one does" {
  (thin, thick) = (lake_with_wall(0.4), lake_with_wall(0.5))
  for lake in [thick, thin] {
    expect profile_at(lake, -13.0, 9.0).hazard == :thinned_ice
    expect profile_at(lake, 8.0, 5.5).hazard == :untested_ice
    expect profile_at(lake, 8.0, 5.5).total == 185_485
  }

  listed = Set.of(thin.thinned_ice().map(thinned => thinned.square))
  expect thick.thinned_ice().count(thinned => not listed.has(thinned.square)) < 100
}

test "a bad hour is named, and the good ones before it don't pass" {
  var lake = Lake.new(small_site())
  expect lake.pass_hours([hour_at(-10.0), hour_at(-100.0)]) fails BadHour { hour: 1, reading: :air }
  expect lake.undisturbed_profile().total == 200_000
}

type Hours = List<AnyHour> where it.size <= 12

// Returns every square within 8 metres of the pump, which is further than it or the hole reaches.
fn squares_nearby() -> List<Square> { grid.squares_inside(rectangle(-8.0, 1.0, 8.0, 17.0)) }

fn Lake.nearby(self, wanted: Hazard) -> Set<Square> {
  Set.of(squares_nearby().filter(square => {
    @spot_at(square.centre()) is :lake(profile) and profile.hazard == wanted
  }))
}

test "no ice is thinned until the pump has run" {
  expect lake_after(24, hour_at(-10.0)).thinned_ice().is_empty()
  expect lake_after(1, pumping_at(-10.0)).thinned_ice().size > 1000
}

test "thinned ice is listed in the order that the current reaches it" {
  hour = Hour { ..pumping_at(-12.0), wind_metres_per_second: 3.0 }
  thinned = lake_after(1, hour, example_site()).thinned_ice()
  expect thinned.size == 6144
  expect thinned[..5].map(listed => (listed.square.x, listed.square.y, listed.ice))
    == [(0, 36, 73_954), (1, 36, 80_646), (0, 37, 83_782), (0, 35, 85_720), (-1, 36, 87_076)]
}

test "ice that has closed over the opening is listed as thinned" {
  var lake = lake_after(72, pumping_at(-5.0))
  square = at(0.0, 9.0).square()
  expect not lake.thinned_ice().any(thinned => thinned.square == square)

  // Stefan's law gives 2328 micrometres in this hour, and the lake bed takes 23 of them.
  lake.pass_hours([hour_at(-10.0)])
  expect lake.thinned_ice().has(ThinnedSquare { square, ice: 2305, black_ice: 2305 })
}

test "a thinned square's black ice leaves out its snow ice" {
  first_cover = site.Cover { black_ice: 100_000, snow_ice: 50_000, snow: 0 }
  thinned = lake_after(1, pumping_at(0.0), Site { ..small_site(), first_cover }).thinned_ice()
  expect thinned.size > 1000
  expect thinned.all(
    listed => listed.black_ice < 100_000 and listed.ice == listed.black_ice + 50_000
  )
}

test "the thinned ice is just the spots that are marked as thinned" (hours: Hours) {
  var lake = lake_after(24, pumping_at(-5.0))
  lake.pass_hours(hours.map(hour => hour.hour()))
  expect Set.of(lake.thinned_ice().map(thinned => thinned.square)) == lake.nearby(:thinned_ice)
}

test "the opening has no edge until the lake freezes, and closes if the pump is off" {
  open_site = Site {
    ..small_site(),
    first_cover: site.Cover { black_ice: 0, snow_ice: 0, snow: 0 },
  }

  expect lake_after(5, hour_at(2.0), open_site).opening() == :unbounded
  expect lake_after(5, hour_at(-5.0), open_site).opening() == :closed
  expect lake_after(5, pumping_at(-5.0), open_site).opening() is :open(_)
}

test "the opening shrinks in a harder frost, and grows with warmer water" {
  var lake = lake_after(120, pumping_at(-5.0))
  mild = open_area(lake)
  lake.pass_hours([pumping_at(-15.0)])
  cold = open_area(lake)
  lake.pass_hours(List.filled(3, Hour { ..pumping_at(-15.0), bottom_water_celsius: 4.0 }))
  expect cold < open_area(lake) < mild
}

// Expects the opening to be the same after each of some hours, and returns its area.
fn Lake.steady_area(edit self, count: Size, hour: Hour) -> F64 {
  @pass_hours([hour])
  first = @opening()
  for _ in 1..count {
    @pass_hours([hour])
    expect @opening() == first
  }

  open_area(self)
}

test "in steady snow the opening stays small and steady" {
  dry = Hour { ..pumping_at(-3.0), wind_metres_per_second: 3.0 }
  var lake = lake_after(72, dry, example_site())
  expect open_area(lake) == 32.0625
  expect 12.5 <= lake.steady_area(48, Hour { ..dry, precipitation_millimetres: 2.0 }) <= 13.0
}

test "the film at the opening's rim is chopped like any ice" {
  dry = Hour { ..pumping_at(-3.0), wind_metres_per_second: 3.0 }
  var lake = lake_after(72, dry, example_site())
  lake.pass_hours(List.filled(2, Hour { ..dry, precipitation_millimetres: 2.0 }))
  expect lake.chop() == Chopping { square_metres: 0.875, thickest_ice: 1, kilograms: 1, minutes: 2 }
}

test "in snow and wind, a large pump's opening is what it can keep open" {
  set_time_limit(120s)
  dry = Hour { ..pumping_at(-8.0), wind_metres_per_second: 8.0 }
  pump = site.Pump { ..example_site().pump, litres_per_second: 100.0 }
  var lake = lake_after(72, dry, Site { ..example_site(), pump })
  expect open_area(lake) == 124.4375
  expect 50.0 <= lake.steady_area(240, Hour { ..dry, precipitation_millimetres: 2.0 }) <= 53.0
}

// Returns the undisturbed layers after some hours of spring sun at 0 degrees.
fn after_sun(
  count: Size,
  precipitation: F64,
  snow_ice: Int,
  snow: Int,
) -> List<(column.Material, Int)> {
  sunny = Hour {
    ..hour_at(0.0),
    wind_metres_per_second: 3.0,
    sun_watts_per_square_metre: 500.0,
    precipitation_millimetres: precipitation,
  }

  first_cover = site.Cover { black_ice: 100_000, snow_ice, snow }
  lake = lake_after(count, sunny, Site { ..example_site(), first_cover })
  stack(lake.undisturbed_profile().layers)
}

test "a trace of snow in each hour doesn't stop the sun's melting" {
  expect after_sun(6, 0.0, 0, 0) == [(:black_ice, 75_160)]
  expect after_sun(6, 0.001, 0, 0) is [(:black_ice, 75_167..=75_177)]
}

// These absorb 0.425, 0.15 and 0.51 of the sun.
test "the sun gets through snow that's thinner than a centimetre" {
  expect after_sun(1, 0.0, 0, 5000) == [(:black_ice, 99_111)]
  expect after_sun(1, 0.0, 0, 10_000) == [(:black_ice, 99_977), (:snow, 7300)]
  expect after_sun(1, 0.0, 4000, 2000) == [(:black_ice, 99_977), (:snow_ice, 1607)]
}

// In calm air at 0 degrees, an hour brings only the lake bed's 7200 J/m2.
fn snowy_skin_after(count: Size, black_ice: Int, snow_ice: Int) -> Lake {
  calm = Hour { ..hour_at(0.0), wind_metres_per_second: 0.0 }
  first_cover = site.Cover { black_ice, snow_ice, snow: 1000 }
  lake_after(count, calm, Site { ..example_site(), first_cover })
}

test "the lake bed has to melt the snow on a skin of black ice before the lake opens" {
  first = snowy_skin_after(1, 10, 0)
  expect stack(first.undisturbed_profile().layers) == [(:black_ice, 1), (:slush, 716), (:snow, 240)]
  expect first.opening() == :closed

  expect stack(snowy_skin_after(14, 10, 0).undisturbed_profile().layers)
    == [(:black_ice, 1), (:slush, 14), (:snow, 6)]

  last = snowy_skin_after(15, 10, 0)
  expect last.undisturbed_profile().hazard == :open_water and last.opening() == :unbounded
}

test "the last micrometre of a skin of snow ice is snow ice" {
  expect stack(snowy_skin_after(1, 0, 10).undisturbed_profile().layers)
    == [(:snow_ice, 1), (:slush, 716), (:snow, 239)]
}

test "slush on a micrometre of ice is thinned ice, and freezes and is chopped like any other" {
  first_cover = site.Cover { black_ice: 100, snow_ice: 0, snow: 100_000 }
  var lake = lake_after(1, pumping_at(0.0), Site { ..small_site(), first_cover })
  skin = profile_at(lake, 0.0, 10.0)
  expect skin.layers.map(layer => layer.material) == [:black_ice, :slush, :snow]
  expect skin.hazard == :thinned_ice and lake.opening() == :closed
  expect lake.thinned_ice()
    .has(ThinnedSquare { square: at(0.0, 10.0).square(), ice: 1, black_ice: 1 })

  work = lake.chopping_work()
  expect work.square_metres == 12.0 and work.thickest_ice == 1 and work.kilograms > 12 * 50

  lake.pass_hours([hour_at(-10.0)])
  expect profile_at(lake, 0.0, 10.0).layers[2].material == :snow_ice
  _ = lake.chop()
  expect open_area(lake) == 12.0
}

test "the opening is just the spots that are marked as open water" (hours: Hours) {
  var lake = lake_after(24, pumping_at(-5.0))
  lake.pass_hours(hours.map(hour => hour.hour()))
  open = lake.nearby(:open_water)
  match lake.opening() {
    :closed => expect open.is_empty()
    :unbounded => expect lake.undisturbed_profile().total == 0
    :open(shape) => {
      expect shape.square_metres == F64(open.size) / 16.0
      expect Set.of(squares_nearby().filter(square => {
        shape.outlines.count(edge => grid.encloses(edge.corners, square.centre())) % 2 == 1
      })) == open
    }
  }
}

// 12 square metres of black ice, 20 cm thick, weigh 2200.8 kg.
test "chopping leaves an opening in the shape of the hole" {
  var lake = Lake.new(small_site())
  expect lake.chop()
    == Chopping { square_metres: 12.0, thickest_ice: 200_000, kilograms: 2201, minutes: 12 + 111 }

  corners: List<Point> = [at(2.0, 8.0), at(2.0, 11.0), at(-2.0, 11.0), at(-2.0, 8.0)]
  expect lake.opening() == :open(Shape { square_metres: 12.0, outlines: [Outline { corners }] })
}

test "a hole that's out of the pump's reach is chopped too, and refreezes as thinned ice" {
  var lake = Lake.new(Site { ..small_site(), hole: rectangle(20.0, 8.0, 21.0, 9.0) })
  expect lake.chop().square_metres == 1.0

  lake.pass_hours([pumping_at(-10.0)])
  expect profile_at(lake, 20.5, 8.5).hazard == :thinned_ice
  expect lake.chopping_work().thickest_ice == 2305
}

test "a hole may repeat a corner, or touch its own side" {
  closed: List<Point> = rectangle(-2.0, 8.0, 2.0, 11.0) + [at(-2.0, 8.0)]
  expect Lake.new(Site { ..example_site(), hole: closed }).chopping_work()
    == Chopping { square_metres: 12.0, thickest_ice: 100_000, kilograms: 1101, minutes: 68 }

  pinched: List<Point> = [at(-2.0, 8.0), at(2.0, 8.0), at(2.0, 11.0), at(0.0, 8.0), at(-2.0, 11.0)]
  expect Lake.new(Site { ..example_site(), hole: pinched }).chopping_work()
    == Chopping { square_metres: 6.0, thickest_ice: 100_000, kilograms: 551, minutes: 34 }
}

test "a shoreline may have a kink" {
  kink: List<Point> = [at(0.0, 800.0), at(1.0, 801.0), at(1.0, 799.0), at(-500.0, 800.0)]
  shoreline = [at(-500.0, 0.0), at(500.0, 0.0), at(500.0, 800.0)][..] + kink
  expect Lake.new(Site { ..example_site(), shoreline }).chopping_work().minutes == 68
}

test "the longer the pump runs at night, the less there is to chop" {
  kilograms = [0, 6, 12].map(pumped => {
    var lake = Lake.new(small_site())
    _ = lake.chop()
    lake.pass_hours(List.filled(12 - pumped, hour_at(-8.0)) + List.filled(pumped, pumping_at(-8.0)))
    lake.chop().kilograms
  })

  expect kilograms[0] > kilograms[1] > kilograms[2]
}

// Adds up the weight of all the layers near the pump, in milligrams per square metre.
fn Lake.weight_nearby(self) -> Int {
  squares_nearby().sum(square => {
    :lake(profile) = @spot_at(square.centre()) else return 0
    profile.layers.sum(layer => layer.thickness * layer.material.density)
  })
}

test "the reported work is what chopping takes off the lake" (hours: Hours) {
  var lake = lake_after(12, pumping_at(-5.0))
  lake.pass_hours(hours.map(hour => hour.hour()))
  weight = lake.weight_nearby()
  open = lake.nearby(:open_water).size
  planned = lake.chopping_work()

  expect lake.chop() == planned
  expect planned.kilograms == (weight - lake.weight_nearby()).ceil_div(16 * 1_000_000)
  expect planned.square_metres == F64(lake.nearby(:open_water).size - open) / 16.0
  expect lake.chopping_work().minutes == 0
}

// Black ice takes 306 J/m2 for each micrometre, and a litre of water gives 4200 J for each degree.
test "the pump melts no more ice than the water that it lifts could" {
  bottom_water_celsius = each(0.0, 0.5, 4.0, 30.0)
  lake = lake_after(2, Hour { ..pumping_at(0.0), bottom_water_celsius })
  undisturbed = lake.undisturbed_profile().total
  melted = squares_nearby().sum(square => {
    :lake(profile) = lake.spot_at(square.centre()) else return 0
    undisturbed - profile.total
  })

  expect F64(melted) * 306.0 / 16.0 <= 4.0 * 7200.0 * 4200.0 * bottom_water_celsius
  expect (melted > 0) == (bottom_water_celsius > 0.0)
}
