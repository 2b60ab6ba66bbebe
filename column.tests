import ./samples { dry_column, stack }

// Returns what the top micrometre is made of.
fn Column.surface(self) -> Material? {
  Material.all.first_where(wanted => {
    @mean_of_top(1, material => if material == wanted { 1 } else { 0 }) == 1.0
  })
}

// Has two floods, of which only the lower has a crust.
fn twice_flooded() -> Column {
  floods: List<Flood> = [Flood { slush: 30, crust: 40 }, Flood { slush: 50, crust: 0 }]
  Column { black_ice: 10, snow_ice: 20, floods, snow: 60 }
}

test "open water has no layers" {
  expect Column.open_water().is_open()
  expect Column.open_water().layers().is_empty()
}

test "snow can't lie on open water" {
  expect Column.dry(0, 0, 1) is none
  expect stack(dry_column(0, 1, 1).layers()) == [(:snow_ice, 1), (:snow, 1)]
}

test "layers are listed from the bottom up, without the empty ones" {
  column = twice_flooded()
  expect stack(column.layers())
    == [(:black_ice, 10), (:snow_ice, 20), (:slush, 30), (:snow_ice, 40), (:slush, 50), (:snow, 60)]
  expect (column.ice(), column.slush(), column.total()) == (70, 80, 210)
}

test "a single micrometre is a layer, and can be the surface" {
  floods: List<Flood> = [Flood { slush: 1, crust: 1 }]
  var column = Column { black_ice: 1, snow_ice: 1, floods, snow: 1 }
  for material in [Material.snow, :snow_ice, :slush, :snow_ice, :black_ice] {
    expect column.surface() == material
    column.melt_from_above(model_heat(material))
  }

  expect column.surface() is none
}

// From the top down, the layers are 60, 50, 40, 30, 20 and 10 micrometres thick.
test "a mean counts each layer by its thickness in the top, or in all of a thinner column" {
  column = twice_flooded()
  expect column.mean_of_top(60, model_density) == 300.0
  expect column.mean_of_top(120, model_density) == 600.0
  expect column.mean_of_top(120, model_heat) == (110.0 * 100.0 + 10.0 * 300.0) / 120.0
  expect column.mean_of_top(1000, model_heat) == (140.0 * 100.0 + 60.0 * 300.0 + 3060.0) / 210.0
  expect Column.open_water().mean_of_top(1000, model_heat) is none
}

test "cold freezes the top slush first" {
  var column = twice_flooded()
  expect column.freeze_top_slush(20 * 200 + 199) == 0
  expect stack(column.layers())[4..] == [(:slush, 30), (:snow_ice, 20), (:snow, 60)]
}

test "slush that freezes through joins the snow ice under it" {
  var column = twice_flooded()
  expect column.freeze_top_slush(50 * 200) == 0
  expect stack(column.layers())[2..] == [(:slush, 30), (:snow_ice, 90), (:snow, 60)]
  expect column.freeze_top_slush(30 * 200 + 7) == 7
  expect stack(column.layers()) == [(:black_ice, 10), (:snow_ice, 140), (:snow, 60)]
}

test "black ice grows under snow ice" {
  var column = dry_column(0, 20, 5)
  column.grow_black_ice(3 * 306)
  expect stack(column.layers()) == [(:black_ice, 3), (:snow_ice, 20), (:snow, 5)]
}

test "warm air melts the layers from the top down" {
  var column = twice_flooded()
  column.melt_from_above(60 * 100 + 50 * 100 + 15 * 300)
  expect stack(column.layers())
    == [(:black_ice, 10), (:snow_ice, 20), (:slush, 30), (:snow_ice, 25)]
  column.melt_from_above(1_000_000)
  expect column.is_open()
}

test "warm water melts slush and snow before the last micrometre of ice under them" {
  var column = twice_flooded()
  column.melt_from_below(10 * 306 + 19 * 300 + 10 * 100)
  expect stack(column.layers())
    == [(:snow_ice, 1), (:slush, 20), (:snow_ice, 40), (:slush, 50), (:snow, 60)]
  column.melt_from_below(20 * 100 + 6 * 300)
  expect stack(column.layers()) == [(:snow_ice, 35), (:slush, 50), (:snow, 60)]
  column.melt_from_below(34 * 300 + 50 * 100 + 15 * 100)
  expect stack(column.layers()) == [(:snow_ice, 1), (:snow, 45)]
  column.melt_from_below(45 * 100 + 299)
  expect stack(column.layers()) == [(:snow_ice, 1)]
  column.melt_from_below(300)
  expect column.is_open() and column.total() == 0
}

test "snow doesn't settle on open water" {
  var column = Column.open_water()
  column.add_snow(500)
  expect column.total() == 0
}

// 30 cm of black ice floats 2.49 cm high, which carries just 8.3 cm of snow.
test "ice floods once it has more snow than it can carry" {
  var column = dry_column(300_000, 0, 83_000)
  column.flood()
  expect column.slush() == 0

  column.add_snow(40_000)
  column.flood()
  expect stack(column.layers()) == [(:black_ice, 300_000), (:slush, 30_000), (:snow, 93_000)]
}

test "a second flood lies on a thick crust, and lifts a thin one" {
  crust = each(9_999, 10_000)
  var column = dry_column(300_000, 0, 123_000)
  column.flood()
  expect column.freeze_top_slush(crust * 200) == 0
  column.add_snow(4_000)
  column.flood()

  expected: List<(Material, Int)> = if crust == 10_000 {
    [(:slush, 20_000), (:snow_ice, 10_000), (:slush, 3_000), (:snow, 94_000)]
  } else {
    [(:slush, 23_001), (:snow_ice, 9_999), (:snow, 94_000)]
  }

  expect stack(column.layers())[1..] == expected
}

// A plain model of a column: a list of layers from the bottom up, changed a micrometre at a time.
type Model { layers: List<Layer> = [] }

// Adds a micrometre between the layers at `at - 1` and `at`.
fn Model.put(edit self, at: Int, material: Material) {
  if at > 0 and @layers[at - 1].material == material {
    @layers[at - 1].thickness += 1
  } else if at < @layers.size and @layers[at].material == material {
    @layers[at].thickness += 1
  } else {
    @layers.insert(at, Layer { material, thickness: 1 })
  }
}

// Takes a micrometre off a layer.
fn Model.shave(edit self, at: Int) {
  @layers[at].thickness -= 1
  if @layers[at].thickness > 0 { return }

  _ = @layers.remove(at)
  if 0 < at < @layers.size and @layers[at - 1].material == @layers[at].material {
    joined = @layers.remove(at)
    @layers[at - 1].thickness += joined.thickness
  }
}

table model_heat(material: Material) -> Int {
  :black_ice      => 306
  :snow_ice       => 300
  :slush or :snow => 100
}

table model_density(material: Material) -> Int {
  :black_ice          => 917
  :snow_ice or :slush => 900
  :snow               => 300
}

fn Model.melt(edit self, heat: Int, is_from_above: Bool) {
  var left = heat
  while not @layers.is_empty() {
    // The last micrometre of ice stays for as long as slush or snow lies on it.
    is_last = @layers[0].thickness == 1 and @layers.get(1)?.material is some(:slush | :snow)
    at = if is_from_above { @layers.size - 1 } else if is_last { 1 } else { 0 }
    left -= model_heat(@layers[at].material)
    if left < 0 { return }
    @shave(at)
  }
}

fn Model.freeze(edit self, cold: Int) {
  var left = cold
  while @layers.find_last_where(layer => layer.material is :slush) is some(at) {
    if left < 200 { return }
    left -= 200
    @put(at + 1, :snow_ice)
    @shave(at)
  }

  for _ in 0..left / 306 { @put(0, :black_ice) }
}

// Soaks the snow for as long as the new slush would end up under the waterline.
fn Model.flood(edit self) {
  while @layers.last() is some(top) and top.material is :snow {
    snow_at = @layers.size - 1
    weight = @layers.sum(layer => layer.thickness * model_density(layer.material)) + 600
    if (@layers[..snow_at].sum(layer => layer.thickness) + 1) * 1000 > weight { return }

    has_thin_crust = snow_at >= 2
      and @layers[snow_at - 2].material is :slush
      and @layers[snow_at - 1].thickness < 10_000
    @put(if has_thin_crust { snow_at - 1 } else { snow_at }, :slush)
    @shave(@layers.size - 1)
  }
}

type Heat = Int where 0 <= it <= 4_000_000
type Depth = Int where 0 <= it <= 40_000
type Step = snowfall(Depth) | frost(Heat) | thaw(Heat) | warm_water(Heat)
type Steps = List<Step> where it.size <= 10

// Takes the steps on a column and on the model, with a flood after each, and returns the column.
fn compare_with_model(steps: [Step]) -> Column {
  var column = dry_column(10_000, 0, 0)
  var model = Model { layers: [Layer { material: :black_ice, thickness: 10_000 }] }
  for step in steps {
    match step {
      :snowfall(depth) => {
        column.add_snow(depth)
        if not model.layers.is_empty() {
          for _ in 0..depth { model.put(model.layers.size, :snow) }
        }
      }
      :frost(cold) => {
        var left: Joules = cold
        while left > 0 and column.has_slush() { left = column.freeze_top_slush(left) }
        column.grow_black_ice(left)
        model.freeze(cold)
      }
      :thaw(heat) => {
        column.melt_from_above(heat)
        model.melt(heat, true)
      }
      :warm_water(heat) => {
        column.melt_from_below(heat)
        model.melt(heat, false)
      }
    }

    column.flood()
    model.flood()
    expect column.layers() == model.layers
    expect column.surface() == model.layers.last()?.material
  }

  column
}

type Thin = Int where 0 <= it <= 3

// The layers are so thin that the heat runs out in each of them, at every stage.
test "any heat from below melts thin layers as it does a plain list" (
  black_ice: Thin,
  snow_ice: Thin,
  floods: [(Thin, Thin); 2],
  snow: Thin,
) {
  var before = dry_column(black_ice, if black_ice == 0 { snow_ice + 1 } else { snow_ice }, snow)
  for (slush, crust) in floods {
    if slush > 0 { before.floods.push(Flood { slush, crust }) }
    if crust == 0 { break }
  }

  for heat in 0..5000 {
    var column = copy before, model = Model { layers: before.layers() }
    column.melt_from_below(heat)
    model.melt(heat, false)
    expect column.layers() == model.layers
  }
}

test "a column agrees with a plain list of layers" (steps: Steps) { _ = compare_with_model(steps) }

test "a column with several floods agrees with a plain list of layers" (steps: Steps) {
  storm: List<Step> = [:snowfall(40_000), :frost(2_200_000)]
  storms = storm + storm + storm
  expect compare_with_model(storms).floods.size == 3
  _ = compare_with_model(storms + steps)
}
