// Finds sides of a polygon that cross, which means that they pass through each other at a point
// that's an end of neither.

import ./grid { Point }

type Side { from: Point, to: Point }

fn sides_of(polygon: [Point]) -> List<Side> {
  List.filled_by(polygon.size, at => Side {
    from: polygon[at],
    to: polygon[(at + 1) % polygon.size],
  })
}

// The corners have to be on the map.
pub fn has_crossing_sides(polygon: [Point]) -> Bool {
  spec all = sides_of(polygon)

  // No pair of sides is overlooked.
  claim result == any a in all {
    any b in all { a.crosses(b) }
  }

  // In this order, each side only has to be tried against those that begin before it ends.
  sides = sides_of(polygon).sorted_by(side => side.south())
  for at, side in sides {
    invariant every i in 0..at {
      every j in i + 1..sides.size { not sides[i].crosses(sides[j]) }
    }

    for next in at + 1..sides.size {
      invariant every j in at + 1..next { not side.crosses(sides[j]) }

      later = sides[next]
      if later.south() >= side.north() { break }
      if side.crosses(later) { return true }
    }
  }

  false
}

fn Side.south(self) -> F64 { min(@from.north, @to.north) }
fn Side.north(self) -> F64 { max(@from.north, @to.north) }

fn Side.crosses(self, other: Side) -> Bool {
  @south() < other.north() and other.south() < @north() and @splits(other) and other.splits(self)
}

// Says whether the other side has an end on each side of this one's line.
fn Side.splits(self, other: Side) -> Bool { @turn_to(other.from) * @turn_to(other.to) == -1 }

// Returns 1 if a point is to the left of the side's line, -1 if it's to the right, and 0 if it's on
// it. Few decimals are exact as an F64, so a corner that's drawn on a slanting side usually comes
// out just off it. A point counts as on the line if rounding could account for the gap.
fn Side.turn_to(self, point: Point) -> Int {
  // So no side crosses itself.
  claim if identical(point, @from) { result == 0 }

  (run, rise) = (@to.east - @from.east, @to.north - @from.north)
  (east, north) = (point.east - @from.east, point.north - @from.north)
  area = run * north - rise * east

  // Each of those four differences is off by at most two epsilons of the largest coordinate.
  largest = max(largest_coordinate(point), max(largest_coordinate(@from), largest_coordinate(@to)))
  area_error = 4.0 * F64.epsilon() * largest * (run.abs() + rise.abs() + east.abs() + north.abs())
  if area > area_error { 1 } else if area < -area_error { -1 } else { 0 }
}

fn largest_coordinate(point: Point) -> F64 { max(point.east.abs(), point.north.abs()) }
