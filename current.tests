import ./grid { Point }
import ./samples { at, example_site, rectangle }
import ./site { Pump }

// The pump is in the middle of square (0, 0), far from any shore.
fn open_lake(litres_per_second: F64, heading_degrees: F64?) -> Site {
  pump = Pump { position: at(0.125, 0.125), litres_per_second, heading_degrees }
  Site { ..example_site(), shoreline: rectangle(-500.0, -500.0, 500.0, 500.0), pump }
}

// Returns how many squares the current covers in a straight line from square (0, 0).
fn reach(warmth: Map<Square, F64>, east: Int, north: Int) -> Int {
  var steps = 0
  while warmth.has(Square { x: (steps + 1) * east, y: (steps + 1) * north }) { steps += 1 }
  steps
}

// 10 litres a second cover 200 square metres, a circle with a radius of 31.9 squares.
test "a pump that points straight up spreads its water in a circle" {
  warmth = warmth_by_square(open_lake(10.0, none))
  expect warmth.size == 200 * 16
  for (east, north) in [(1, 0), (0, 1), (-1, 0), (0, -1)] {
    expect reach(warmth, east, north) == 31
    expect reach(warmth, east + north, north - east) == 22
  }
}

test "the heat fades with distance" {
  warmth = warmth_by_square(open_lake(10.0, none))
  for x in 0..31 {
    expect warmth[Square { x, y: 0 }] > warmth[Square { x: x + 1, y: 0 }]
  }

  // Two metres out, 9.4 litres a second are still up, and move at 7.5 mm/s. Ashton's formula gives
  // 51 W/m2 for each degree, and the water has lost 3% of its warmth.
  expect 48.0 < warmth[Square { x: 8, y: 0 }] < 53.0
}

// This follows the sheet's temperature, where the code follows its heat in whole milliwatts.
test "every square gets the heat that Ashton's formula gives" {
  (litres_per_second, count) = each((1.002, 321), (10.0, 3200))
  heats = warmth_by_square(open_lake(litres_per_second, none)).values()
  expect heats.size == count

  var degrees = 1.0
  for passed, heat in heats {
    cubic_metres = litres_per_second / 1000.0 * F64(count - passed) / F64(count)
    radius = (F64(passed + 1) / 16.0 / pi).sqrt()
    speed = cubic_metres / (2.0 * pi * radius * 0.1)
    expected = degrees * 1622.0 * speed.pow(0.8) / F64(0.1).pow(0.2)

    // A milliwatt on a square is 0.016 W/m2, and the covered area is rounded to whole squares.
    expect (heat - expected).abs() <= 0.016 + expected / 500.0
    degrees -= expected / 16.0 / (cubic_metres * 4.2e6)
  }
}

test "an aimed pump reaches three times as far ahead as behind" {
  (heading, east, north) = each((0.0, 0, 1), (90.0, 1, 0), (225.0, -1, -1))
  warmth = warmth_by_square(open_lake(10.0, heading))
  expect warmth.size == 200 * 16
  expect 2.8 < F64(reach(warmth, east, north)) / F64(reach(warmth, -east, -north)) < 3.2
}

// A spit of land, half a metre wide, comes up from the south just east of the pump.
fn lake_with_spit(tip: F64) -> Site {
  spit: List<Point> = [at(1.0, -50.0), at(1.0, tip), at(1.5, tip), at(1.5, -50.0)]
  shore = [at(50.0, -50.0), at(50.0, 50.0), at(-50.0, 50.0), at(-50.0, -50.0)]
  Site { ..open_lake(10.0, none), shoreline: spit + shore }
}

test "the water goes around a spit, and not across it" {
  behind = at(2.0, 0.0).square()
  expect not warmth_by_square(lake_with_spit(20.0)).has(behind)

  around = warmth_by_square(lake_with_spit(2.0))
  expect 0.0 < around[behind] < around[at(-2.0, 0.0).square()] / 2.0
}

// A program got these corners by turning a wall of 25 cm through 360 degrees. Each face runs along
// a column of squares' centres, and rounding puts it now on one side of them and now on the other.
test "rounding doesn't open a gap in a wall of just 25 cm" {
  wall: List<Point> = [
    at(0.37500000000004896, -199.875),
    at(0.3749999999999993, 3.125),
    at(0.6249999999999992, 3.125),
    at(0.625000000000049, -199.875),
  ]

  shore = [at(200.0, -199.875), at(200.0, 200.0), at(-200.0, 200.0), at(-200.0, -199.875)]
  warmth = warmth_by_square(Site { ..open_lake(4.0, none), shoreline: wall + shore })
  expect warmth.has(at(1.0, 3.0).square()) and not warmth.has(at(1.0, -1.0).square())
}

fn metres_between(a: Point, b: Point) -> F64 {
  ((a.east - b.east).powi(2) + (a.north - b.north).powi(2)).sqrt()
}

// The way to a square behind the spit bends at the two squares beside its tip.
test "behind a spit, the water gets as far as a taut string would" {
  (pump, near_bend, far_bend) = (at(0.125, 0.125), at(0.875, 2.125), at(1.625, 2.125))
  warmth = warmth_by_square(lake_with_spit(2.0))
  string = F64(reach(warmth, -1, 0)) / 4.0 - metres_between(pump, near_bend) - 0.75
  expect string > 5.0

  for square in grid.squares_inside(rectangle(1.5, -12.0, 15.0, 2.0)) {
    beyond = metres_between(far_bend, square.centre()) - string
    if beyond.abs() > 0.25 { expect warmth.has(square) == (beyond < 0.0) }
  }
}

// Returns how far the water has to go to a point, less half of how far that is ahead of the pump.
// That's the same all around an ellipse that goes three times as far ahead as behind.
fn aimed_metres(metres: F64, point: Point, heading_degrees: F64) -> F64 {
  angle = heading_degrees.to_radians()
  metres - ((point.east - 0.125) * angle.sin() + (point.north - 0.125) * angle.cos()) / 2.0
}

test "at any heading, the water fills an ellipse from the inside out" {
  heading = F64(each(0..24) * 15 + 4)
  squares = warmth_by_square(open_lake(2.0, heading)).keys()
  aimed = grid.squares_inside(rectangle(-7.0, -7.0, 7.0, 7.0))
    .map(square => square.centre())
    .map(point => aimed_metres(metres_between(at(0.125, 0.125), point), point, heading))
    .sorted_by(metres => metres)

  expect squares.size == 40 * 16
  for index, square in squares {
    metres = metres_between(at(0.125, 0.125), square.centre())
    expect (aimed_metres(metres, square.centre(), heading) - aimed[index]).abs() < 1e-9
  }
}

test "an aimed pump's water also gets as far behind a spit as a taut string would" {
  heading = each(45.0, 90.0, 135.0, 180.0)
  (pump, near_bend, far_bend) = (at(0.125, 0.125), at(0.875, 2.125), at(1.625, 2.125))
  spit = lake_with_spit(2.0)
  warmth = warmth_by_square(Site { ..spit, pump: Pump { ..spit.pump, heading_degrees: heading } })
  west = F64(reach(warmth, -1, 0)) / 4.0
  string = aimed_metres(west + 0.125, at(-west, 0.125), heading)

  for square in grid.squares_inside(rectangle(1.5, -20.0, 20.0, 2.0)) {
    point = square.centre()
    metres = metres_between(pump, near_bend) + 0.75 + metres_between(far_bend, point)
    beyond = aimed_metres(metres, point, heading) - string
    if beyond.abs() > 0.25 { expect warmth.has(square) == (beyond < 0.0) }
  }
}

type Width = Int where 25 <= it <= 50
type Gap = Int where 20 <= it <= 300
type Overhang = Int where 0 <= it <= 300

// A straight wall beside the pump of `open_lake`. It comes from far away, runs in the direction
// `degrees`, passes the pump at `gap` and ends `overhang` further on. Lengths are in centimetres.
data Wall { degrees: Heading, is_on_left: Bool, width: Width, gap: Gap, overhang: Overhang }

// Returns how far a point is from the pump along the wall, as `north`, and toward it, as `east`.
fn Wall.seen_from_pump(self, point: Point) -> Point {
  (east, north, angle) = (point.east - 0.125, point.north - 0.125, F64(@degrees).to_radians())
  right = east * angle.cos() - north * angle.sin()
  at(if @is_on_left { -right } else { right }, east * angle.sin() + north * angle.cos())
}

fn Wall.on_map(self, seen: Point) -> Point {
  (right, angle) = (if @is_on_left { -seen.east } else { seen.east }, F64(@degrees).to_radians())
  at(
    0.125 + right * angle.cos() + seen.north * angle.sin(),
    0.125 - right * angle.sin() + seen.north * angle.cos(),
  )
}

// Returns the two corners of its end, as they're seen from the pump.
fn Wall.end(self) -> (Point, Point) {
  north = F64(@overhang) / 100.0
  (at(F64(@gap) / 100.0, north), at(F64(@gap + @width) / 100.0, north))
}

fn Wall.shoreline(self) -> List<Point> {
  (near, far) = @end()
  wall: List<Point> = [at(near.east, -200.0), near, far, at(far.east, -200.0)]
  shore = [at(200.0, -200.0), at(200.0, 200.0), at(-200.0, 200.0), at(-200.0, -200.0)]
  (wall + shore).map(corner => @on_map(corner))
}

// Returns the length of a taut string from the pump to a point in the lake.
fn Wall.metres_around(self, point: Point) -> F64 {
  (pump, to) = (at(0.0, 0.0), @seen_from_pump(point))
  (near, far) = @end()
  is_in_sight = to.east < near.east + 0.001 or to.north * near.east >= near.north * to.east
  if is_in_sight { return metres_between(pump, to) }

  bend = if to.north >= near.north { near } else { far }
  metres_between(pump, near) + metres_between(near, bend) + metres_between(bend, to)
}

// The water should cover the squares with the shortest strings. It goes from centre to centre, so
// it may cut the wall's end by a square, or go wide of it by a square on each of its three sides.
fn compare_with_string(wall: Wall, heading: F64?) {
  site = Site { ..open_lake(4.0, heading), shoreline: wall.shoreline() }
  warmth = warmth_by_square(site)
  nearby = grid.squares_inside(rectangle(-14.0, -14.0, 14.0, 14.0))
  squares = nearby.filter(square => site.is_in_lake(square))
  strings = squares.map(square => {
    metres = wall.metres_around(square.centre())
    heading.map(degrees => aimed_metres(metres, square.centre(), degrees)) else metres
  })

  expect squares.count(square => warmth.has(square)) == 80 * 16
  longest = strings.sorted_by(metres => metres)[80 * 16 - 1]
  for index, square in squares {
    if strings[index] > longest + 0.5 { expect not warmth.has(square) }
    if strings[index] < longest - 1.0 { expect warmth.has(square) }
  }
}

test "the water gets as far around any wall as a taut string would" (wall: Wall, aim: Heading?) {
  compare_with_string(wall, aim.map(degrees => F64(degrees)))
}

// Generated walls seldom line up with the squares, which is when they take up the fewest.
test "that goes for the thinnest walls along a row, a column or a diagonal, wherever they stand" {
  degrees = each(0..=8) * 45
  gap = each(25, 34, 43, 50, 75)
  wall = Wall { degrees, is_on_left: each(false, true), width: 25, gap, overhang: 300 }
  compare_with_string(wall, each(none, F64(degrees)))
}

// A straight front that's 10 squares from (0, 0) is nearer to some of the squares around that.
test "marching carries a straight front exactly, at any angle" {
  angle = F64(each(0..24) * 15).to_radians()
  var settled = Map<Square, Route>()
  for to in (Square { x: 0, y: 0 }).surroundings() {
    distance = 10.0 + F64(to.x) * angle.sin() + F64(to.y) * angle.cos()
    if distance < 9.99 {
      settled[to] = Route { to, distance, arrival: distance, is_direct: false }
    }
  }

  expect (marched_distance(Square { x: 0, y: 0 }, settled) - 10.0).abs() < 1e-9
}

test "the current is the same wherever the map's origin is" {
  heading_degrees: F64? = each(none, 60.0)
  spit = lake_with_spit(2.0)
  here = Site { ..spit, pump: Pump { ..spit.pump, heading_degrees } }
  there = Site {
    ..here,
    shoreline: here.shoreline.map(
      corner => at(corner.east - 430_000.0, corner.north + 6_900_000.0)
    ),
    pump: Pump { ..here.pump, position: at(-429_999.875, 6_900_000.125) },
  }

  moved = warmth_by_square(here).map((square, heat) => (square.moved(-1_720_000, 27_600_000), heat))
  expect warmth_by_square(there) == Map.of_pairs(moved)
}

// The pump is in a ditch that's one square wide, aimed away from a bay 25 metres behind it.
test "an aimed pump's search doesn't stop before the water does" {
  bay: List<Point> = [
    at(-25.0, 0.25),
    at(-25.0, 9.0),
    at(-40.0, 9.0),
    at(-40.0, -9.0),
    at(-25.0, -9.0),
  ]
  ditch = [at(-25.0, 0.0), at(200.0, 0.0), at(200.0, 0.25)]
  warmth = warmth_by_square(Site { ..open_lake(2.0, 90.0), shoreline: bay + ditch })
  expect reach(warmth, -1, 0) > 100
  expect 0 <= reach(warmth, 1, 0) - 3 * reach(warmth, -1, 0) <= 3
}

test "a narrow inlet carries the water further" {
  inlet = Site { ..open_lake(10.0, none), shoreline: rectangle(-1.0, -1.0, 500.0, 1.0) }
  expect reach(warmth_by_square(inlet), 1, 0) == 99 * 4 - 1
}

// The inlet is half a metre wide, and just holds the 400 square metres that the water covers.
test "an aimed pump in a long inlet doesn't search the lake beyond it" {
  inlet: List<Point> = [at(0.5, 800.0), at(0.5, 0.0), at(0.0, 0.0), at(0.0, 800.0)]
  lake = [at(-5000.0, 800.0), at(-5000.0, 5000.0), at(5000.0, 5000.0), at(5000.0, 800.0)]
  warmth = warmth_by_square(Site { ..open_lake(20.0, 0.0), shoreline: inlet + lake })
  expect warmth.size == 400 * 16 and reach(warmth, 0, 1) == 800 * 4 - 1
}

test "the current covers all of a small pond" {
  pond = Site { ..open_lake(10.0, none), shoreline: rectangle(-1.0, -1.0, 1.0, 1.0) }
  expect warmth_by_square(pond).size == 64
}

type Flow = Int where 1 <= it <= 4
type Heading = Int where 0 <= it <= 360
type Corners = List<(i8, i8)> where it.size <= 8

test "on any shore, the water stays connected to the pump and makes no heat" (
  corners: Corners,
  flow: Flow,
  heading: Heading?,
) {
  shoreline = rectangle(-9.0, -9.0, 9.0, 9.0)
    + corners.map(((east, north)) => at(F64(east) / 8.0, F64(north) / 8.0))
  site = Site { ..open_lake(F64(flow), heading.map(degrees => F64(degrees))), shoreline }
  if not site.is_in_lake(Square { x: 0, y: 0 }) { return }

  warmth = warmth_by_square(site)
  var watts = 0.0
  for square, heat in warmth {
    expect site.is_in_lake(square) and heat >= 0.0
    watts += heat / 16.0
  }

  expect watts <= F64(flow) * 4200.0

  var connected = Set.of([Square { x: 0, y: 0 }]), to_visit = connected.keys()
  while to_visit.pop() is some(square) {
    for (east, north) in [(1, 0), (0, 1), (-1, 0), (0, -1)] {
      next = Square { x: square.x + east, y: square.y + north }
      if warmth.has(next) and connected.add(next) { to_visit.push(next) }
    }
  }

  expect connected.size == warmth.size
}
