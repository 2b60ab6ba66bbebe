import ./samples { at, rectangle }

test "a point is in the square that it's north and east of the corner of" {
  expect at(0.0, 0.24).square() == Square { x: 0, y: 0 }
  expect at(0.25, -0.01).square() == Square { x: 1, y: -1 }
}

test "a square's centre is in that square" (x: i16, y: i16) {
  square = Square { x, y }
  expect square.centre().square() == square
}

test "a bay is outside a polygon, whichever way its corners go" {
  notched = [at(0.0, 0.0), at(4.0, 0.0), at(4.0, 4.0), at(2.0, 2.0), at(0.0, 4.0)]
  polygon = if each(true, false) { notched.reversed() } else { copy notched[..] }
  expect encloses(polygon, at(0.5, 3.0)) and encloses(polygon, at(3.5, 3.0))
  expect not encloses(polygon, at(2.0, 3.0))

  // These are level with corners.
  expect encloses(polygon, at(1.0, 2.0))
  expect not encloses(polygon, at(-1.0, 2.0)) and not encloses(polygon, at(-1.0, 4.0))
}

test "a polygon's squares are those whose centres it encloses" {
  expect squares_inside(rectangle(-2.0, 8.0, 2.0, 11.0)).size == 16 * 12
  expect squares_inside(rectangle(-0.2, 0.1, 0.1, 0.2)) == [Square { x: -1, y: 0 }]
}

test "a polygon has the same squares if rounding has moved its corners off their centres" {
  origin = each(0.0, 6_900_000.0)
  exact = rectangle(origin + 0.125, origin + 0.125, origin + 0.375, origin + 0.875)
  slips = [0, 1, 2, 3].map(_ => each(-1e-9, 1e-9))
  moved = List.filled_by(4, i => at(exact[i].east + slips[i], exact[i].north + slips[(i + 1) % 4]))
  expect squares_inside(exact).size == 3
  expect squares_inside(moved) == squares_inside(exact)
}

test "the map stretches 10,000 km each way, and no further" {
  (east, north) = each((1.0, 0.0), (0.0, 1.0), (-1.0, 0.0), (0.0, -1.0))
  expect at(east * 1e7, north * 1e7).is_on_map()
  expect not at(east * 10_000_000.01, north * 10_000_000.01).is_on_map()
}

type Corner = Int where -12 <= it <= 12

// Corners are in eighths of a metre, so a square's centre is at odd numbers. A centre is inside a
// triangle if it's on the same side of all three edges. One that's on an edge may go either way.
test "a triangle's squares agree with exact arithmetic" (corners: [(Corner, Corner); 3]) {
  inside = squares_inside(corners.map(((east, north)) => at(F64(east) / 8.0, F64(north) / 8.0)))
  for x in -8..8 {
    for y in -8..8 {
      sides = [0, 1, 2].map(edge => {
        (from, to) = (corners[edge], corners[(edge + 1) % 3])
        ((to.0 - from.0) * (2 * y + 1 - from.1) - (to.1 - from.1) * (2 * x + 1 - from.0)).sign()
      })

      if sides.sum().abs() == 3 { expect inside.has(Square { x, y }) }
      if sides.has(1) and sides.has(-1) { expect not inside.has(Square { x, y }) }
    }
  }
}
