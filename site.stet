// The club's shoreline, dock, swimming hole and pump.

import ./column { Column }
import ./crossing { has_crossing_sides }
import ./grid { Point, Square }

// How far the swimming hole may stretch from west to east, or from south to north, in metres. Each
// of its squares takes memory, so a mistyped corner could otherwise use it all up.
export const max_hole_span = 100.0

pub data Pump {
  // It may be under the dock.
  position: Point,
  // The bottom water that it brings to the surface, from 1 to 500.
  litres_per_second: F64,
  // The way that it's aimed, clockwise from north, from 0 to 360. It's none if it points straight
  // up.
  heading_degrees: F64?,
}

// What covers the whole lake at the start, in micrometres, each from 0 to 5,000,000. Zeros mean
// open water that's ready to freeze.
pub data Cover { black_ice: Int, snow_ice: Int, snow: Int }

// Each polygon lists its corners in order, in either direction. Only the shoreline's sides may
// cross.
pub data Site {
  // The edge of the whole lake, with the water inside it.
  shoreline: List<Point>,
  // A dock on posts. No ice forms under it, and the pump's water passes beneath.
  dock: List<Point>,
  // The part that the volunteers keep clear. Any of it that's on land or under the dock is ignored.
  hole: List<Point>,
  pump: Pump,
  first_cover: Cover,
}

// What's wrong with a site. C programs know these by their numbers, so new ones go at the end.
pub table SiteProblem | reason: Str {
  bad_shoreline       | "the shoreline needs at least three corners, all on the map"
  bad_dock            | "the dock needs at least three corners, all on the map"
  bad_hole            | "the hole needs at least three corners, all on the map"
  hole_too_large      | "the hole is more than 100 metres across"
  hole_has_no_water   | "the hole is too small, or is all on land or under the dock"
  pump_outside_lake   | "the pump isn't in the lake"
  bad_flow            | "the pump's flow has to be from 1 to 500 litres a second"
  bad_heading         | "the pump's heading has to be from 0 to 360 degrees"
  bad_cover           | "the first layers have to be from 0 to 5 metres thick, and snow needs ice under it"
  dock_sides_cross    | "the dock's sides cross, so check the order of its corners"
  hole_sides_cross    | "the hole's sides cross, so check the order of its corners"
}

// Says what's wrong, in English.
export fn SiteProblem.message(self) -> Str { @reason }

pub type Ground = land | dock | water

// A square is whatever its centre is.
pub fn Site.ground_at(self, square: Square) -> Ground {
  if not @is_in_lake(square) { return :land }
  if grid.encloses(@dock, square.centre()) { :dock } else { :water }
}

pub fn Site.is_in_lake(self, square: Square) -> Bool { grid.encloses(@shoreline, square.centre()) }

pub fn Site.hole_squares(self) -> List<Square> {
  claim every square in result {
    grid.encloses(@hole, square.centre()) and @ground_at(square) is :water
  }

  grid.squares_inside(@hole).filter(square => @ground_at(square) is :water)
}

// All that SiteProblem's messages ask of a site.
pub spec fn Site.is_possible(self) -> Bool {
  @is_within_limits() and not has_crossing_sides(@dock) and not has_crossing_sides(@hole)
}

spec fn Site.is_within_limits(self) -> Bool {
  is_drawn_on_map(@shoreline)
    and is_drawn_on_map(@dock)
    and is_drawn_on_map(@hole)
    and @has_small_enough_hole()
    and not @hole_squares().is_empty()
    and @allows(@pump)
    and @first_cover.is_possible()
}

pub spec fn Site.allows(self, pump: Pump) -> Bool {
  @has_in_lake(pump.position)
    and 1.0 <= pump.litres_per_second <= 500.0
    and 0.0 <= (pump.heading_degrees else 0.0) <= 360.0
}

spec fn Site.has_in_lake(self, point: Point) -> Bool {
  is_within_map(point) and @is_in_lake(point.square())
}

spec fn is_within_map(point: Point) -> Bool { point.east.abs() <= 1e7 and point.north.abs() <= 1e7 }

spec fn is_drawn_on_map(corners: [Point]) -> Bool {
  corners.size >= 3 and every corner in corners { is_within_map(corner) }
}

spec fn Site.has_small_enough_hole(self) -> Bool {
  if @hole.is_empty() { return true }
  (low, high) = grid.bounds(@hole)
  high.east - low.east <= 100.0 and high.north - low.north <= 100.0
}

spec fn Cover.is_possible(self) -> Bool {
  0 <= @black_ice <= 5_000_000
    and 0 <= @snow_ice <= 5_000_000
    and 0 <= @snow <= 5_000_000
    and (@snow == 0 or @black_ice + @snow_ice > 0)
}

pub fn Site.problem(self) -> SiteProblem? {
  claim (result is none) == @is_possible()

  // Sides that cross are only named if nothing else is wrong, and the dock's come first.
  claim (result == :dock_sides_cross) == (@is_within_limits() and has_crossing_sides(@dock))
  claim (result == :hole_sides_cross)
    == (@is_within_limits() and not has_crossing_sides(@dock) and has_crossing_sides(@hole))

  if not is_polygon(@shoreline) { return :bad_shoreline }
  if not is_polygon(@dock) { return :bad_dock }
  if not is_polygon(@hole) { return :bad_hole }

  (low, high) = grid.bounds(@hole)
  if max(high.east - low.east, high.north - low.north) > max_hole_span { return :hole_too_large }
  if @hole_squares().is_empty() { return :hole_has_no_water }

  if @problem_with(@pump) is some(problem) { return problem }
  if @first_cover.column() is none { return :bad_cover }
  if has_crossing_sides(@dock) { return :dock_sides_cross }
  if has_crossing_sides(@hole) { return :hole_sides_cross }
  none
}

// Returns the first thing that would be wrong with a pump on this site.
pub fn Site.problem_with(self, pump: Pump) -> SiteProblem? {
  claim match result {
    none => @allows(pump)
    some(:pump_outside_lake) => not @has_in_lake(pump.position)
    some(:bad_flow) => @has_in_lake(pump.position) and not 1.0 <= pump.litres_per_second <= 500.0
    some(:bad_heading) =>
      @has_in_lake(pump.position) and 1.0 <= pump.litres_per_second <= 500.0 and not @allows(pump)
    else => false
  }

  position = pump.position
  if not position.is_on_map() or not @is_in_lake(position.square()) { return :pump_outside_lake }
  if not 1.0 <= pump.litres_per_second <= 500.0 { return :bad_flow }
  if pump.heading_degrees is some(heading) and not 0.0 <= heading <= 360.0 { return :bad_heading }
  none
}

fn is_polygon(corners: [Point]) -> Bool {
  corners.size >= 3 and corners.all(corner => corner.is_on_map())
}

// Returns none if the cover is impossible.
pub fn Cover.column(self) -> Column? {
  if not [@black_ice, @snow_ice, @snow].all(depth => 0 <= depth <= 5_000_000) { return none }
  Column.dry(@black_ice, @snow_ice, @snow)
}
