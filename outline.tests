import ./samples { at }

fn squares_at(places: [(Int, Int)]) -> Set<Square> {
  Set.of(places.map(((x, y)) => Square { x, y }))
}

// This is the shoelace formula. The area is negative if the outline goes clockwise.
fn signed_area(outline: Outline) -> F64 {
  var twice = 0.0
  for index, from in outline.corners {
    to = outline.corners[(index + 1) % outline.corners.size]
    twice += from.east * to.north - to.east * from.north
  }

  twice / 2.0
}

test "a rectangle has four corners" {
  corners: List<Point> = [at(0.5, 0.0), at(0.5, 0.25), at(0.0, 0.25), at(0.0, 0.0)]
  expect trace_all(squares_at([(0, 0), (1, 0)])) == [Outline { corners }]
}

test "squares that touch at a corner have an outline each" {
  expect trace_all(squares_at([(0, 0), (1, 1)])).size == 2
}

test "an island's outline goes clockwise" {
  ring = squares_at([(0, 0), (1, 0), (2, 0), (0, 1), (2, 1), (0, 2), (1, 2), (2, 2)])
  expect trace_all(ring).map(outline => signed_area(outline) * 16.0) == [9.0, -1.0]
}

test "the outlines of every set of 3 by 4 squares enclose just those squares" {
  window = List.filled_by(12, index => Square { x: index % 4 - 2, y: index / 4 - 1 })
  for chosen in 0..1 << 12 {
    var squares = Set<Square>()
    for index, square in window {
      if ((chosen >> index) & 1) == 1 { squares.add(square) }
    }

    outlines = trace_all(squares)
    var area = 0.0
    for outline in outlines { area += signed_area(outline) }
    expect area == F64(squares.size) / 16.0

    for square in window {
      around = outlines.count(outline => grid.encloses(outline.corners, square.centre()))
      expect (around % 2 == 1) == squares.has(square)
    }
  }
}
