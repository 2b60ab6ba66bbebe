fn dry(black_ice: Micrometres, snow_ice: Micrometres, snow: Micrometres) -> Column {
  Column.dry(black_ice, snow_ice, snow) else panic("the test's snow lies on ice")
}

fn Column.stack(self) -> List<(Material, Int)> {
  @layers().map(layer => (layer.material, layer.thickness))
}

// Has two floods, of which only the lower has a crust.
fn twice_flooded() -> Column {
  floods: List<Flood> = [Flood { slush: 30, crust: 40 }, Flood { slush: 50, crust: 0 }]
  Column { black_ice: 10, snow_ice: 20, floods, snow: 60 }
}

test "open water has no layers" {
  expect Column.open_water().is_open()
  expect Column.open_water().layers().is_empty()
}

test "snow can't lie on open water" {
  expect Column.dry(0, 0, 1) is none
  expect dry(0, 1, 1).stack() == [(:snow_ice, 1), (:snow, 1)]
}

test "layers are listed from the bottom up, without the empty ones" {
  column = twice_flooded()
  expect column.stack()
    == [(:black_ice, 10), (:snow_ice, 20), (:slush, 30), (:snow_ice, 40), (:slush, 50), (:snow, 60)]
  expect (column.ice(), column.slush(), column.total()) == (70, 80, 210)
}
