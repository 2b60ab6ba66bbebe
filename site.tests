import ./samples { at, club, rectangle }

fn with_pump(take pump: Pump) -> Site { Site { ..club(), pump } }

test "a square is land, dock or water" {
  expect club().ground_at(at(0.0, -1.0).square()) == :land
  expect club().ground_at(at(0.0, 1.0).square()) == :dock
  expect club().ground_at(at(1.0, 1.0).square()) == :water
}

test "the hole leaves out the land and the dock" {
  site = Site { ..club(), hole: rectangle(0.0, -1.0, 2.0, 1.0) }
  expect site.hole_squares() == grid.squares_inside(rectangle(1.0, 0.0, 2.0, 1.0))
}

test "a polygon needs three corners on the map" {
  line: List<Point> = [at(0.0, 9.0), at(1.0, 9.0)]
  bad = line + each(List<Point>(), [at(0.0 / 0.0, 0.0)], [at(0.0, -10_000_001.0)])
  expect Site { ..club(), shoreline: bad }.problem() == :bad_shoreline
  expect Site { ..club(), dock: bad }.problem() == :bad_dock
  expect Site { ..club(), hole: bad }.problem() == :bad_hole
}

test "a hole has to have some water, but not too much" {
  expect Site { ..club(), hole: rectangle(-0.5, 1.0, 0.5, 2.0) }.problem() == :hole_has_no_water
  expect Site { ..club(), hole: rectangle(0.0, 9.0, 100.0, 10.0) }.problem() is none
  expect Site { ..club(), hole: rectangle(0.0, 9.0, 100.1, 10.0) }.problem() == :hole_too_large
  expect Site { ..club(), hole: rectangle(0.0, 9.0, 1.0, 109.1) }.problem() == :hole_too_large
}

fn crossed_hole() -> List<Point> { [at(-2.0, 8.0), at(2.0, 11.0), at(2.0, 8.0), at(-2.0, 11.0)] }
fn crossed_dock() -> List<Point> { [at(-1.0, -2.0), at(1.0, 8.0), at(1.0, -2.0), at(-1.0, 8.0)] }

test "a hole or a dock with two corners swapped is refused, and the dock is named first" {
  expect Site { ..club(), hole: crossed_hole() }.problem()?.reason
    == "the hole's sides cross, so check the order of its corners"

  hole = each(club().hole, crossed_hole())
  expect Site { ..club(), dock: crossed_dock(), hole }.problem()?.reason
    == "the dock's sides cross, so check the order of its corners"
}

test "any other problem is named before sides that cross" {
  crossed = Site { ..club(), dock: crossed_dock(), hole: crossed_hole() }
  wide: List<Point> = [at(-2.0, 8.0), at(200.0, 11.0), at(200.0, 8.0), at(-2.0, 11.0)]
  expect Site { ..crossed, hole: wide }.problem() == :hole_too_large

  ashore = crossed_hole().map(corner => at(corner.east, -corner.north))
  expect Site { ..crossed, hole: ashore }.problem() == :hole_has_no_water

  first_cover = Cover { black_ice: -1, snow_ice: 0, snow: 0 }
  expect Site { ..crossed, first_cover }.problem() == :bad_cover
}

test "the pump has to be in the lake, and may be under the dock" {
  pump = club().pump
  expect with_pump(Pump { ..pump, position: at(0.0, 7.0) }).problem() is none

  position = each(at(0.0, -1.0), at(F64.infinity(), 9.0), at(0.0, 0.0 / 0.0))
  expect with_pump(Pump { ..pump, position }).problem() == :pump_outside_lake
}

test "the pump's flow and heading have to be in range" {
  pump = club().pump
  for (flow, heading) in [(1.0, 0.0), (500.0, 360.0)] {
    good = Pump { ..pump, litres_per_second: flow, heading_degrees: heading }
    expect with_pump(good).problem() is none
  }

  for (flow, heading) in [(0.9, -0.1), (500.1, 360.1), (0.0 / 0.0, 0.0 / 0.0)] {
    expect with_pump(Pump { ..pump, litres_per_second: flow }).problem() == :bad_flow
    expect with_pump(Pump { ..pump, heading_degrees: heading }).problem() == :bad_heading
  }
}

test "the first cover has to be possible" {
  thickest = Cover { black_ice: 5_000_000, snow_ice: 5_000_000, snow: 5_000_000 }
  expect Site { ..club(), first_cover: thickest }.problem() is none

  (black_ice, snow_ice, snow) = each((-1, 0, 0), (1, 5_000_001, 0), (1, 0, -1), (0, 0, 1))
  expect Site { ..club(), first_cover: Cover { black_ice, snow_ice, snow } }.problem() == :bad_cover
}

test "three corners are enough, and a hole's size doesn't depend on where it is" {
  hole: List<Point> = [at(400.0, 700.0), at(404.0, 700.0), at(400.0, 703.0)]
  expect Site { ..club(), hole }.problem() is none
}

test "a problem's message names the part of the site that's wrong" {
  problem = each(SiteProblem.all)
  (subject, _) = problem.name.trim_prefix("bad_").cut('_')
  expect problem.message().contains(if problem is :bad_cover { "first layers" } else { subject })
}
