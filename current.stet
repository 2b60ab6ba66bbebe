// Carries the pump's warm water outward along the surface.
//
// The water spreads in a thin sheet, and goes around the shore. It slows as it spreads and cools as
// it heats what's above it. Being denser than water at the freezing point, it also sinks back
// steadily, so it only covers a limited area.

import math { pi }
import ./grid { Square }
import ./site { Site }

// In metres.
const sheet_depth = 0.1

// In metres per second. It lets each litre per second cover 20 square metres.
const sinking_speed = 0.00005

// An aimed pump spreads its water in ellipses that have this eccentricity, and the pump at a focus.
// So the water goes three times as far ahead as behind.
const aim_strength = 0.5

const millijoules_per_litre_degree = 4_200_000.0

// Says whether there's a way to a square from the pump's, by squares of the lake that share sides.
pub spec fn is_joined_to_pump(site: Site, square: Square) -> Bool {
  any way: List<Square> { is_waterway(site, way) and way.has(square) }
}

spec fn share_a_side(a: Square, b: Square) -> Bool { (a.x - b.x).abs() + (a.y - b.y).abs() == 1 }

// Says whether water could spread over these squares in turn, from the pump, without crossing land.
spec fn is_waterway(site: Site, squares: [Square]) -> Bool {
  every at, square in squares { can_enter(site, squares[..at], square) }
}

spec fn can_enter(site: Site, wet: [Square], square: Square) -> Bool {
  square == site.pump.position.square()
    or (site.is_in_lake(square) and any before in wet { share_a_side(before, square) })
}

// Returns the squares that the current covers, including those under the dock. With each is the
// heat that it gets, in watts per square metre for each degree of the bottom water. The site can't
// have a problem.
pub fn warmth_by_square(site: Site) -> Map<Square, F64> {
  // Rule 5. The water never crosses land.
  claim every square, _ in result { is_joined_to_pump(site, square) }

  litres_per_second = site.pump.litres_per_second
  covered_area = litres_per_second / 1000.0 / sinking_speed
  count = whole_part((covered_area / grid.square_area).round())
  heats = share_out(whole_part(litres_per_second * millijoules_per_litre_degree), count)

  var warmth = Map<Square, F64>()
  for at, square in first_reached(site, count) {
    warmth[square] = F64(heats[at]) / 1000.0 / grid.square_area
  }

  warmth
}

// Shares the heat that the pump lifts among the `count` squares that its water passes, in order.
// Both are in milliwatts per degree. What isn't shared out goes down with the sinking water.
fn share_out(lifted: Size, count: Size) -> List<Size> {
  // Rule 5.
  claim result.size == count and result.sum() <= lifted

  var heats = List<Size>(), carried = lifted
  for passed in 0..count {
    invariant heats.size == passed and carried >= 0 and heats.sum() + carried <= lifted

    given = min(carried, whole_part(F64(carried) * share_given_up(passed, count)))
    heats.push(given)
    carried -= given
    carried -= carried / (count - passed)
  }

  heats
}

// Returns the share of its heat that the sheet gives to the next square, once it has passed some.
fn share_given_up(passed: Size, count: Size) -> F64 {
  flow = F64(count - passed) * grid.square_area * sinking_speed
  circumference = 2.0 * (pi * F64(passed + 1) * grid.square_area).sqrt()
  speed = flow / (circumference * sheet_depth)

  // Ashton's formula for water that flows under ice, in watts per square metre and degree.
  transfer = 1622.0 * speed.pow(0.8) / sheet_depth.pow(0.2)

  // A millijoule for each litre is a joule for each cubic metre.
  transfer * grid.square_area / (flow * millijoules_per_litre_degree)
}

fn whole_part(amount: F64) -> Size {
  Size(amount.to_int() else panic("the pump's flow is in range"))
}

// How the water gets to a square. The distance is counted in squares. A route is direct if there's
// no land in the rectangle between the pump and the square.
type Route { to: Square, distance: F64, is_direct: Bool }

// Returns the `count` squares that the water reaches first, in order, or fewer in a small pond.
//
// This is the fast marching method. It only steps between squares that share a side, so it can't
// cross land, and yet its fronts are round.
fn first_reached(site: Site, count: Size) -> List<Square> {
  claim result.size <= count
  claim every square in result { is_joined_to_pump(site, square) }

  // The search looks at no more of the lake than the water covers, and the squares around that.
  claim Site.is_in_lake.calls.size <= 8 * count

  start = site.pump.position.square()
  aim = site.pump.heading_degrees.map(heading => heading.to_radians())

  var settled = Map<Square, Route>(), front = Heap<Route>(), far_enough = F64.infinity()
  var is_in_lake = Map<Square, Bool>()
  front.push(Route { to: start, distance: 0.0, is_direct: true }, is_nearer)
  while front.pop(is_nearer) is some(route) and route.distance <= far_enough {
    invariant is_waterway(site, settled.keys())
    invariant every next in front.items() { can_enter(site, settled.keys(), next.to) }
    invariant every square, answer in is_in_lake { answer == site.is_in_lake(square) }

    if settled.has(route.to) { continue }
    settled[route.to] = route

    // An aimed pump may reach a far square ahead of it before a near one behind it.
    if settled.size == count {
      stretch = if aim is none { 1.0 } else { (1.0 + aim_strength) / (1.0 - aim_strength) }
      far_enough = route.distance * stretch
    }

    for square in route.to.neighbours() {
      invariant every next in front.items() { can_enter(site, settled.keys(), next.to) }
      invariant every known, answer in is_in_lake { answer == site.is_in_lake(known) }

      if settled.has(square) { continue }
      if is_in_lake.get_or_insert_by(square, () => site.is_in_lake(square)) {
        front.push(route_to(square, start, settled), is_nearer)
      }
    }
  }

  var squares = settled.keys()
  prove every square in squares { is_joined_to_pump(site, square) }
  if aim is some(angle) {
    squares.sort_by(square => {
      ahead = F64(square.x - start.x) * angle.sin() + F64(square.y - start.y) * angle.cos()
      settled[square].distance - aim_strength * ahead
    })
  }

  squares.truncate(count)
  squares
}

fn is_nearer(a: Route, b: Route) -> Bool { a.distance < b.distance }

// Marching makes diagonals a little too long, so a direct route is measured exactly.
fn route_to(square: Square, start: Square, settled: Map<Square, Route>) -> Route {
  east = square.x - start.x
  north = square.y - start.y
  is_direct = (east == 0 or settled.get(square.moved(-east.sign(), 0))?.is_direct == true)
    and (north == 0 or settled.get(square.moved(0, -north.sign()))?.is_direct == true)

  distance = if is_direct {
    F64(east * east + north * north).sqrt()
  } else {
    marched_distance(square, settled)
  }

  Route { to: square, distance, is_direct }
}

// Works out the distance to a square from those of its settled neighbours, of which it needs one.
fn marched_distance(square: Square, settled: Map<Square, Route>) -> F64 {
  distances = square.neighbours().map(next => settled.get(next)?.distance else F64.infinity())
  across = min(distances[0], distances[2])
  along = min(distances[1], distances[3])
  gap = (across - along).abs()
  if gap >= 1.0 { return min(across, along) + 1.0 }
  (across + along + (2.0 - gap * gap).sqrt()) / 2.0
}
