import ./samples { at, example_site, rectangle }

fn with_pump(take pump: Pump) -> Site { Site { ..example_site(), pump } }

test "a square is land, dock or water" {
  expect example_site().ground_at(at(0.0, -1.0).square()) == :land
  expect example_site().ground_at(at(0.0, 1.0).square()) == :dock
  expect example_site().ground_at(at(1.0, 1.0).square()) == :water
}

test "the hole leaves out the land and the dock" {
  site = Site { ..example_site(), hole: rectangle(0.0, -1.0, 2.0, 1.0) }
  expect site.hole_squares() == grid.squares_inside(rectangle(1.0, 0.0, 2.0, 1.0))
}

test "a polygon needs three corners on the map" {
  line: List<Point> = [at(0.0, 9.0), at(1.0, 9.0)]
  bad = line + each(List<Point>(), [at(0.0 / 0.0, 0.0)], [at(0.0, -10_000_001.0)])
  expect Site { ..example_site(), shoreline: bad }.problem() == :bad_shoreline
  expect Site { ..example_site(), dock: bad }.problem() == :bad_dock
  expect Site { ..example_site(), hole: bad }.problem() == :bad_hole
}

test "a hole has to have some water, but not too much" {
  expect Site { ..example_site(), hole: rectangle(-0.5, 1.0, 0.5, 2.0) }.problem()
    == :hole_has_no_water
  expect Site { ..example_site(), hole: rectangle(0.0, 9.0, 100.0, 10.0) }.problem() is none
  expect Site { ..example_site(), hole: rectangle(0.0, 9.0, 100.1, 10.0) }.problem()
    == :hole_too_large
  expect Site { ..example_site(), hole: rectangle(0.0, 9.0, 1.0, 109.1) }.problem()
    == :hole_too_large
}

fn crossed_hole() -> List<Point> { [at(-2.0, 8.0), at(2.0, 11.0), at(2.0, 8.0), at(-2.0, 11.0)] }
fn crossed_dock() -> List<Point> { [at(-1.0, -2.0), at(1.0, 8.0), at(1.0, -2.0), at(-1.0, 8.0)] }

test "a hole or a dock with two corners swapped is refused, and the dock is named first" {
  expect Site { ..example_site(), hole: crossed_hole() }.problem()?.reason
    == "the hole's sides cross, so check the order of its corners"

  hole = each(example_site().hole, crossed_hole())
  expect Site { ..example_site(), dock: crossed_dock(), hole }.problem()?.reason
    == "the dock's sides cross, so check the order of its corners"
}

test "any other problem is named before sides that cross" {
  crossed = Site { ..example_site(), dock: crossed_dock(), hole: crossed_hole() }
  wide: List<Point> = [at(-2.0, 8.0), at(200.0, 11.0), at(200.0, 8.0), at(-2.0, 11.0)]
  expect Site { ..crossed, hole: wide }.problem() == :hole_too_large

  ashore = crossed_hole().map(corner => at(corner.east, -corner.north))
  expect Site { ..crossed, hole: ashore }.problem() == :hole_has_no_water

  first_cover = Cover { black_ice: -1, snow_ice: 0, snow: 0 }
  expect Site { ..crossed, first_cover }.problem() == :bad_cover
}

// Works out in whole numbers where each two sides' lines meet, as a share of the way along each.
fn has_exact_crossing(corners: [(Int, Int)]) -> Bool {
  for i, a in corners {
    for j, c in corners {
      (b, d) = (corners[(i + 1) % corners.size], corners[(j + 1) % corners.size])
      whole = (b.0 - a.0) * (d.1 - c.1) - (b.1 - a.1) * (d.0 - c.0)
      along_first = (c.0 - a.0) * (d.1 - c.1) - (c.1 - a.1) * (d.0 - c.0)
      along_second = (c.0 - a.0) * (b.1 - a.1) - (c.1 - a.1) * (b.0 - a.0)
      if 0 < along_first < whole and 0 < along_second < whole { return true }
    }
  }

  false
}

// Tries corners that are in whole millimetres, as the club would type them, for the dock and the
// hole. Few of those are exact as an F64, so a corner that's on a side is usually a little off it.
fn compare_with_exact_crossing(millimetres: [(Int, Int)]) {
  corners = millimetres.map(((east, north)) => at(F64(east) / 1000.0, F64(north) / 1000.0))
  does_cross = has_exact_crossing(millimetres)
  lake = Site { ..example_site(), shoreline: rectangle(-1e7, -1e7, 1e7, 1e7) }

  with_dock = Site { ..lake, dock: corners, hole: rectangle(50.0, 50.0, 50.5, 50.5) }
  expect with_dock.problem() == if does_cross { SiteProblem.dock_sides_cross } else { none }

  with_hole = Site { ..lake, hole: corners }
  if with_hole.hole_squares().is_empty() {
    expect with_hole.problem() == :hole_has_no_water
  } else {
    expect with_hole.problem() == if does_cross { SiteProblem.hole_sides_cross } else { none }
  }
}

// The map's origin, a place in Finland's national grid, and the map's far corner, in millimetres.
const origins = [(0, 0), (385_700_100, 6_672_100_700), (-9_999_990_100, 9_999_990_300)]

// So few places make corners repeat, and sides touch and lie along each other.
type Place = Int where 0 <= it <= 4
type Places = List<(Place, Place)> where 3 <= it.size <= 8

test "any hole or dock is refused just when two of its sides cross" (places: Places) {
  for (east, north) in origins {
    compare_with_exact_crossing(places.map(((x, y)) => (east + 700 * x, north + 300 * y)))
  }
}

test "a corner may touch a slanting side, but not go a millimetre through it" {
  (east, north) = each(origins)
  (run, rise) = each((300, 100), (100, -700), (-130, 270), (0, 110), (170, 0))
  for along in 1..10 {
    for gap in -1..=1 {
      tip = (along * run - gap * rise.sign(), along * rise + gap * run.sign())
      end = (10 * run, 10 * rise)
      corners = [(0, 0), end, (end.0 - 3 * rise, end.1 + 3 * run), tip, (-3 * rise, 3 * run)]
      expect has_exact_crossing(corners) == (gap < 0)
      compare_with_exact_crossing(corners.map(((x, y)) => (east + x, north + y)))
    }
  }
}

test "a shoreline that crosses itself has water wherever it goes around an odd number of times" {
  eight = Site { ..example_site(), shoreline: crossed_hole() }
  expect eight.is_in_lake(at(-1.5, 9.5).square()) and eight.is_in_lake(at(1.5, 9.5).square())
  expect not eight.is_in_lake(at(0.0, 10.5).square())

  curl: List<Point> = [at(0.0, 0.0), at(4.0, 0.0), at(4.0, 3.0), at(1.0, 3.0), at(1.0, 1.0)]
  curled = Site { ..example_site(), shoreline: curl + [at(3.0, 1.0), at(3.0, 4.0), at(0.0, 4.0)] }
  expect curled.is_in_lake(at(0.5, 2.0).square()) and not curled.is_in_lake(at(2.0, 2.0).square())
}

test "the pump has to be in the lake, and may be under the dock" {
  pump = example_site().pump
  expect with_pump(Pump { ..pump, position: at(0.0, 7.0) }).problem() is none

  position = each(at(0.0, -1.0), at(F64.infinity(), 9.0), at(0.0, 0.0 / 0.0))
  expect with_pump(Pump { ..pump, position }).problem() == :pump_outside_lake
}

test "the pump's flow and heading have to be in range" {
  pump = example_site().pump
  for (flow, heading) in [(1.0, 0.0), (500.0, 360.0)] {
    good = Pump { ..pump, litres_per_second: flow, heading_degrees: heading }
    expect with_pump(good).problem() is none
  }

  for (flow, heading) in [(0.9, -0.1), (500.1, 360.1), (0.0 / 0.0, 0.0 / 0.0)] {
    expect with_pump(Pump { ..pump, litres_per_second: flow }).problem() == :bad_flow
    expect with_pump(Pump { ..pump, heading_degrees: heading }).problem() == :bad_heading
  }
}

test "the first cover has to be possible" {
  thickest = Cover { black_ice: 5_000_000, snow_ice: 5_000_000, snow: 5_000_000 }
  expect Site { ..example_site(), first_cover: thickest }.problem() is none

  (black_ice, snow_ice, snow) = each((-1, 0, 0), (1, 5_000_001, 0), (1, 0, -1), (0, 0, 1))
  expect Site { ..example_site(), first_cover: Cover { black_ice, snow_ice, snow } }.problem()
    == :bad_cover
}

test "three corners are enough, and a hole's size doesn't depend on where it is" {
  hole: List<Point> = [at(400.0, 700.0), at(404.0, 700.0), at(400.0, 703.0)]
  expect Site { ..example_site(), hole }.problem() is none
}

test "a problem's message names the part of the site that's wrong" {
  problem = each(SiteProblem.all)
  (subject, _) = problem.name.trim_prefix("bad_").cut('_')
  expect problem.message().contains(if problem is :bad_cover { "first layers" } else { subject })
}
