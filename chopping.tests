import ./samples { dry_column }

fn squares_of(count: Size, black_ice: Size, snow_ice: Size, snow: Size) -> List<Column> {
  List.filled(count, dry_column(black_ice, snow_ice, snow))
}

test "clear water takes no work" {
  expect work_for(squares_of(50, 0, 0, 0))
    == Chopping { square_metres: 0.0, thickest_ice: 0, kilograms: 0, minutes: 0 }
}

test "the thinnest skin takes some work" {
  expect work_for(squares_of(1, 1, 0, 0))
    == Chopping { square_metres: 0.0625, thickest_ice: 1, kilograms: 1, minutes: 2 }
}

// One square metre has 91.7 kg of black ice, and two have 36 kg of snow ice and 6 kg of snow.
test "the work covers every layer of every square" {
  columns =
    squares_of(16, 100_000, 0, 0) + squares_of(32, 0, 20_000, 10_000) + squares_of(9, 0, 0, 0)
  expect work_for(columns)
    == Chopping { square_metres: 3.0, thickest_ice: 100_000, kilograms: 134, minutes: 3 + 7 }
}

// A square metre has 275.1 kg of black ice, 18 kg of slush, 9 kg of crust and 27.9 kg of snow.
test "slush has to be lifted out, but only its crust counts as ice" {
  var column = dry_column(300_000, snow: 123_000)
  column.flood()
  _ = column.freeze_top_slush(10_000 * 200)
  expect column.slush() == 20_000
  expect work_for(List.filled(16, column))
    == Chopping { square_metres: 1.0, thickest_ice: 310_000, kilograms: 330, minutes: 1 + 17 }
}
