// Carries the pump's warm water outward along the surface.
//
// The water spreads in a thin sheet, and goes around the shore. It slows as it spreads and cools as
// it heats what's above it. Being denser than water at the freezing point, it also sinks back
// steadily, so it only covers a limited area.

import math { pi }
import ./grid { Square }
import ./site { Site }

// In metres.
const sheet_depth = 0.1

// In metres per second. It lets each litre per second cover 20 square metres.
const sinking_speed = 0.00005

// An aimed pump spreads its water in ellipses that have this eccentricity, and the pump at a focus.
// So the water goes three times as far ahead as behind. Marching needs it to be under 0.7.
const aim_strength = 0.5

const millijoules_per_litre_degree = 4_200_000.0

spec fn share_a_side(a: Square, b: Square) -> Bool { (a.x - b.x).abs() + (a.y - b.y).abs() == 1 }

// Says whether water could spread over these squares in turn, from the pump, without crossing land.
spec fn is_waterway(site: Site, squares: [Square]) -> Bool {
  every at, square in squares { can_enter(site, squares[..at], square) }
}

spec fn can_enter(site: Site, wet: [Square], square: Square) -> Bool {
  square == site.pump.position.square()
    or (site.is_in_lake(square) and any before in wet { share_a_side(before, square) })
}

// Returns the squares that the current covers, including those under the dock. With each is the
// heat that it gets, in watts per square metre for each degree of the bottom water. The site can't
// have a problem.
pub fn warmth_by_square(site: Site) -> Map<Square, F64> {
  // Rule 5. The water never crosses land, and only gets to a square over ones that it has covered.
  claim is_waterway(site, result.keys())

  litres_per_second = site.pump.litres_per_second
  covered_area = litres_per_second / 1000.0 / sinking_speed
  count = whole_part((covered_area / grid.square_area).round())
  heats = share_out(whole_part(litres_per_second * millijoules_per_litre_degree), count)

  var warmth = Map<Square, F64>()
  squares = first_reached(site, count)
  for at, square in squares {
    invariant warmth.keys() == squares[..at]

    warmth[square] = F64(heats[at]) / 1000.0 / grid.square_area
  }

  warmth
}

// Shares the heat that the pump lifts among the `count` squares that its water passes, in order.
// Both are in milliwatts per degree. What isn't shared out goes down with the sinking water.
fn share_out(lifted: Size, count: Size) -> List<Size> {
  // Rule 5.
  claim result.size == count and result.sum() <= lifted

  var heats = List<Size>(), carried = lifted
  for passed in 0..count {
    invariant heats.size == passed and carried >= 0 and heats.sum() + carried <= lifted

    given = min(carried, whole_part(F64(carried) * share_given_up(passed, count)))
    heats.push(given)
    carried -= given
    carried -= carried / (count - passed)
  }

  heats
}

// Returns the share of its heat that the sheet gives to the next square, once it has passed some.
fn share_given_up(passed: Size, count: Size) -> F64 {
  flow = F64(count - passed) * grid.square_area * sinking_speed
  circumference = 2.0 * (pi * F64(passed + 1) * grid.square_area).sqrt()
  speed = flow / (circumference * sheet_depth)

  // Ashton's formula for water that flows under ice, in watts per square metre and degree.
  transfer = 1622.0 * speed.pow(0.8) / sheet_depth.pow(0.2)

  // A millijoule for each litre is a joule for each cubic metre.
  transfer * grid.square_area / (flow * millijoules_per_litre_degree)
}

fn whole_part(amount: F64) -> Size {
  Size(amount.to_int() else panic("the pump's flow is in range"))
}

// How the water gets to a square. The distance is counted in squares, and `arrival` is that less
// the help that the pump's aim gives. A route is direct if there's no land along its straight line.
type Route { to: Square, distance: F64, arrival: F64, is_direct: Bool }

// Returns the `count` squares that the water reaches first, in order, or fewer in a small pond.
//
// This is the fast marching method. It only steps between squares that share a side, so it can't
// cross land, and yet its fronts are round.
fn first_reached(site: Site, count: Size) -> List<Square> {
  claim result.size <= count
  claim is_waterway(site, result)

  // No square is listed twice.
  claim every at in 0..result.size { not result[..at].has(result[at]) }

  // The search looks at no more of the lake than the water covers, and the squares around that.
  claim Site.is_in_lake.calls.size <= 8 * count

  start = site.pump.position.square()
  aim = site.pump.heading_degrees.map(heading => heading.to_radians())

  var settled = Map<Square, Route>(), front = Heap<Route>(), is_in_lake = Map<Square, Bool>()
  front.push(Route { to: start, distance: 0.0, arrival: 0.0, is_direct: true }, is_sooner)
  while settled.size < count and front.pop(is_sooner) is some(route) {
    // The settled squares are a waterway, and any on the front could extend it. The proof holds
    // with fewer invariants than these two loops have, but only after a long search.
    invariant is_waterway(site, settled.keys())
    invariant every next in front.items() { can_enter(site, settled.keys(), next.to) }
    invariant every square, answer in is_in_lake { answer == site.is_in_lake(square) }
    invariant settled.size <= count
    invariant Site.is_in_lake.calls.size <= 8 * settled.size

    if settled.has(route.to) { continue }
    settled[route.to] = route

    for at, square in route.to.surroundings() {
      // The same holds as each square around is looked at.
      invariant every next in front.items() { can_enter(site, settled.keys(), next.to) }
      invariant every known, answer in is_in_lake { answer == site.is_in_lake(known) }
      invariant Site.is_in_lake.calls.size <= 8 * (settled.size - 1) + at

      if settled.has(square) or not square.neighbours().any(next => settled.has(next)) { continue }
      if is_in_lake.get_or_insert_by(square, () => site.is_in_lake(square)) {
        // It passed the test above, so it shares a side with a settled square.
        prove any next in square.neighbours() { settled.has(next) and share_a_side(next, square) }
        prove can_enter(site, settled.keys(), square)
        front.push(route_to(square, start, aim, settled), is_sooner)
      }
    }
  }

  settled.keys()
}

fn is_sooner(a: Route, b: Route) -> Bool { a.arrival < b.arrival }

// Marching makes most routes a little too long, so a direct one is measured exactly.
fn route_to(square: Square, start: Square, aim: F64?, settled: Map<Square, Route>) -> Route {
  claim result.to == square

  east = square.x - start.x
  north = square.y - start.y

  // These are the squares that are one step back toward the pump.
  back_in_row = square.moved(-east.sign(), 0)
  back_in_column = square.moved(0, -north.sign())
  slanting = square.moved(-east.sign(), -north.sign())

  // The straight line back to the pump passes between this square and the slanting one, or through
  // that if they're the same.
  is_diagonal = east.abs() == north.abs()
  straight = if is_diagonal {
    slanting
  } else if east.abs() > north.abs() {
    back_in_row
  } else {
    back_in_column
  }

  // A thin wall's squares may only touch at a corner, and the water can't slip between them. So on
  // a diagonal, it also has to have reached one of the two that share a side with this square.
  is_direct = [slanting, straight].all(back => settled.get(back)?.is_direct == true)
    and (not is_diagonal or settled.has(back_in_row) or settled.has(back_in_column))
  distance = if is_direct {
    F64(east * east + north * north).sqrt()
  } else {
    marched_distance(square, settled)
  }

  ahead = aim.map(angle => F64(east) * angle.sin() + F64(north) * angle.cos()) else 0.0
  Route { to: square, distance, arrival: distance - aim_strength * ahead, is_direct }
}

// Works out the distance to a square from those of the settled squares around it. It needs one
// that shares a side, and tells the front's slant from a corner beside that. Both are within 45
// degrees of the way that the water comes, so they're settled first, however the pump is aimed.
fn marched_distance(square: Square, settled: Map<Square, Route>) -> F64 {
  distances = square.surroundings().map(next => settled.get(next)?.distance else F64.infinity())
  var shortest = F64.infinity()
  for side in 0..8 by 2 {
    if not distances[side].is_finite() { continue }
    corner = min(distances[side + 1], distances[(side + 7) % 8])
    slant = (distances[side] - corner).clamp(0.0, F64(0.5).sqrt())
    shortest = min(shortest, distances[side] + (1.0 - slant * slant).sqrt())
  }

  shortest
}
