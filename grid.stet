// Points on the club's map, and the grid of squares that each have one column of ice.

// The length of a square's side, in metres.
export const square_side = 0.25

pub const square_area = square_side * square_side

// The largest coordinate, in metres. It leaves room for a national grid, such as ETRS-TM35FIN.
export const max_coordinate = 10_000_000.0

// A place on the map, in metres from any origin.
pub data Point { east: F64, north: F64 }

// Counts squares from the origin, which is the southwest corner of square (0, 0).
pub data Square { x: Int, y: Int }

pub fn Point.is_on_map(self) -> Bool {
  @east.abs() <= max_coordinate and @north.abs() <= max_coordinate
}

// The point has to be on the map.
pub fn Point.square(self) -> Square { Square { x: square_index(@east), y: square_index(@north) } }

fn square_index(metres: F64) -> Int {
  (metres / square_side).floor().to_int() else panic("the point is on the map")
}

export fn Square.centre(self) -> Point {
  Point { east: (F64(@x) + 0.5) * square_side, north: (F64(@y) + 0.5) * square_side }
}

pub fn Square.moved(self, east: Int, north: Int) -> Square {
  Square { x: @x + east, y: @y + north }
}

// Returns the squares to the east, north, west and south.
pub fn Square.neighbours(self) -> [Square; 4] {
  [@moved(1, 0), @moved(0, 1), @moved(-1, 0), @moved(0, -1)]
}

// Returns the eight squares around it, counterclockwise from the east.
pub fn Square.surroundings(self) -> [Square; 8] {
  [
    @moved(1, 0),
    @moved(1, 1),
    @moved(0, 1),
    @moved(-1, 1),
    @moved(-1, 0),
    @moved(-1, -1),
    @moved(0, -1),
    @moved(1, -1),
  ]
}

// How far rounding may have moved a corner that a program has worked out, in metres. A corner
// that's this near to a point's row or column counts as on it. Otherwise a wall that's one square
// wide could fall between two lines of centres.
const snap_distance = 4.0 * F64.epsilon() * max_coordinate

// Says whether a point is inside a polygon, by counting the edges that are due east of it.
pub fn encloses(polygon: [Point], point: Point) -> Bool {
  last = polygon.last() else return false

  // A corner above this is still north of the point once it's been lined up with it. So one
  // comparison finds the edges that cross the point's row, and only those few have to be lined up.
  // Lining up every corner would give the same answer, but slowly on a long shoreline.
  top_of_row = point.north + snap_distance
  var is_inside = false, is_north = last.north > top_of_row
  for at, to in polygon {
    if (to.north > top_of_row) == is_north { continue }

    is_north = not is_north
    from = if at == 0 { last } else { polygon[at - 1] }
    if passes_east_of(point, from, to) { is_inside = not is_inside }
  }

  is_inside
}

// The edge has to have one end north of the point, and one that isn't.
fn passes_east_of(point: Point, start: Point, end: Point) -> Bool {
  (from, to) = (start.lined_up_with(point), end.lined_up_with(point))
  along = (point.north - from.north) / (to.north - from.north)
  point.east < from.east + along * (to.east - from.east)
}

// Puts a corner due north, south, east or west of a point, if it only misses that by rounding.
fn Point.lined_up_with(self, point: Point) -> Point {
  Point { east: snapped(@east, point.east), north: snapped(@north, point.north) }
}

fn snapped(metres: F64, line: F64) -> F64 {
  if line - snap_distance <= metres <= line + snap_distance { line } else { metres }
}

// Returns the southwest and northeast corners of the box around a polygon that isn't empty.
pub fn bounds(polygon: [Point]) -> (Point, Point) {
  require not polygon.is_empty()

  claim if every point in polygon { point.is_on_map() } {
    result.0.is_on_map() and result.1.is_on_map() and every point in polygon {
      result.0.east <= point.east <= result.1.east
        and result.0.north <= point.north <= result.1.north
    }
  }

  var low = polygon[0], high = polygon[0]
  for point in polygon {
    low = Point { east: min(low.east, point.east), north: min(low.north, point.north) }
    high = Point { east: max(high.east, point.east), north: max(high.north, point.north) }
  }

  (low, high)
}

// Returns the squares whose centres are inside a polygon that isn't empty.
pub fn squares_inside(polygon: [Point]) -> List<Square> {
  claim every square in result { encloses(polygon, square.centre()) }

  (low, high) = bounds(polygon)
  first = low.square()
  last = high.square()

  var squares = List<Square>()
  for y in first.y..=last.y {
    for x in first.x..=last.x {
      square = Square { x, y }
      if encloses(polygon, square.centre()) { squares.push(square) }
    }
  }

  squares
}
