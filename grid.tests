import ./samples { at, rectangle }

test "a point is in the square that it's north and east of the corner of" {
  expect at(0.0, 0.24).square() == Square { x: 0, y: 0 }
  expect at(0.25, -0.01).square() == Square { x: 1, y: -1 }
}

test "a square's centre is in that square" (x: i16, y: i16) {
  square = Square { x, y }
  expect square.centre().square() == square
}

test "a bay is outside a polygon, whichever way its corners go" {
  notched = [at(0.0, 0.0), at(4.0, 0.0), at(4.0, 4.0), at(2.0, 2.0), at(0.0, 4.0)]
  polygon = if each(true, false) { notched.reversed() } else { copy notched[..] }
  expect encloses(polygon, at(0.5, 3.0)) and encloses(polygon, at(3.5, 3.0))
  expect not encloses(polygon, at(2.0, 3.0))

  // These are level with corners.
  expect encloses(polygon, at(1.0, 2.0))
  expect not encloses(polygon, at(-1.0, 2.0)) and not encloses(polygon, at(-1.0, 4.0))
}

test "a polygon's squares are those whose centres it encloses" {
  expect squares_inside(rectangle(-2.0, 8.0, 2.0, 11.0)).size == 16 * 12
  expect squares_inside(rectangle(-0.2, 0.1, 0.1, 0.2)) == [Square { x: -1, y: 0 }]
}
