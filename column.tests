fn dry(black_ice: Micrometres, snow_ice: Micrometres, snow: Micrometres) -> Column {
  Column.dry(black_ice, snow_ice, snow) else panic("the test's snow lies on ice")
}

fn Column.stack(self) -> List<(Material, Int)> {
  @layers().map(layer => (layer.material, layer.thickness))
}

// Has two floods, of which only the lower has a crust.
fn twice_flooded() -> Column {
  floods: List<Flood> = [Flood { slush: 30, crust: 40 }, Flood { slush: 50, crust: 0 }]
  Column { black_ice: 10, snow_ice: 20, floods, snow: 60 }
}

test "open water has no layers" {
  expect Column.open_water().is_open()
  expect Column.open_water().layers().is_empty()
}

test "snow can't lie on open water" {
  expect Column.dry(0, 0, 1) is none
  expect dry(0, 1, 1).stack() == [(:snow_ice, 1), (:snow, 1)]
}

test "layers are listed from the bottom up, without the empty ones" {
  column = twice_flooded()
  expect column.stack()
    == [(:black_ice, 10), (:snow_ice, 20), (:slush, 30), (:snow_ice, 40), (:slush, 50), (:snow, 60)]
  expect (column.ice(), column.slush(), column.total()) == (70, 80, 210)
}

test "cold freezes the top slush first" {
  var column = twice_flooded()
  expect column.freeze_slush(20 * 200 + 199) == 0
  expect column.stack()[4..] == [(:slush, 30), (:snow_ice, 20), (:snow, 60)]
}

test "slush that freezes through joins the snow ice under it" {
  var column = twice_flooded()
  expect column.freeze_slush(50 * 200) == 0
  expect column.stack()[2..] == [(:slush, 30), (:snow_ice, 90), (:snow, 60)]
  expect column.freeze_slush(30 * 200 + 7) == 7
  expect column.stack() == [(:black_ice, 10), (:snow_ice, 140), (:snow, 60)]
}

test "black ice grows under snow ice" {
  var column = dry(0, 20, 5)
  column.grow_black_ice(3 * 306)
  expect column.stack() == [(:black_ice, 3), (:snow_ice, 20), (:snow, 5)]
}

test "warm air melts the layers from the top down" {
  var column = twice_flooded()
  column.melt_from_above(60 * 100 + 50 * 100 + 15 * 300)
  expect column.stack() == [(:black_ice, 10), (:snow_ice, 20), (:slush, 30), (:snow_ice, 25)]
  column.melt_from_above(1_000_000)
  expect column.is_open()
}

test "slush falls out when warm water melts the ice under it" {
  var column = twice_flooded()
  column.melt_from_below(10 * 306 + 20 * 300 + 5 * 300)
  expect column.stack() == [(:snow_ice, 35), (:slush, 50), (:snow, 60)]
  column.melt_from_below(35 * 300)
  expect column.is_open() and column.total() == 0
}
