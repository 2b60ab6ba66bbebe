// Traces the outlines of a set of squares.

import ./grid { Point, Square }

// A polygon that has the squares on its left. So it goes counterclockwise around them, and
// clockwise around an island among them. The last corner joins the first.
pub data Outline { corners: List<Point> }

// One side of a square. (east, north) is the step that crosses it, out of the square.
data Side { square: Square, east: Int, north: Int }

// Squares that only touch at a corner aren't joined there.
pub fn trace_all(squares: Set<Square>) -> List<Outline> {
  var outlines = List<Outline>(), traced = Set<Side>()
  for square in squares {
    // Every outline has a side that faces south, so there's no need to start from the others.
    var side = Side { square, east: 0, north: -1 }
    if squares.has(square.moved(0, -1)) or traced.has(side) { continue }

    var corners = List<Point>()
    while traced.add(side) {
      next = side.next(squares)
      if (next.east, next.north) != (side.east, side.north) { corners.push(side.end()) }
      side = next
    }

    outlines.push(Outline { corners })
  }

  outlines
}

// Returns the side that the outline goes on to, by turning left, going straight or turning right.
fn Side.next(self, squares: Set<Square>) -> Side {
  ahead = @square.moved(-@north, @east)
  if not squares.has(ahead) { return Side { square: @square, east: -@north, north: @east } }

  ahead_right = ahead.moved(@east, @north)
  if not squares.has(ahead_right) { return Side { ..self, square: ahead } }
  Side { square: ahead_right, east: @north, north: -@east }
}

fn Side.end(self) -> Point {
  centre = @square.centre()
  half = grid.square_side / 2.0
  Point {
    east: centre.east + half * F64(@east - @north),
    north: centre.north + half * F64(@north + @east),
  }
}
