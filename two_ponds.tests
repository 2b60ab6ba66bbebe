// Compares a whole lake with a plain model, on a site that's small enough to model every square.

import ./avanto { Lake, Profile, ThinnedSquare }
import ./chopping { Chopping }
import ./column { Column, Material }
import ./current
import ./grid { Point, Square }
import ./hazard { Hazard }
import ./samples { AnyHour, at, dry_column, hour_at, pumping_at, rectangle }
import ./site { Cover, Pump, Site, SiteProblem }
import ./weather { Hour }

// A pond of 4 by 3 metres, and a second one beyond a strip of land. The hole overlaps both, and
// also the land and the dock. The pump is under the dock, and its current fills the first pond.
fn two_ponds(first_cover: Cover) -> Site {
  // The ponds are joined by a ditch that's too narrow to hold a square's centre.
  ditch: List<Point> = [at(4.5, 3.0), at(4.5, 0.1), at(4.0, 0.1), at(4.0, 3.0)]
  Site {
    shoreline: ditch + [at(0.0, 3.0), at(0.0, 0.0), at(7.0, 0.0), at(7.0, 3.0)],
    dock: rectangle(2.0, -1.0, 3.0, 1.5),
    hole: rectangle(2.5, 1.0, 5.5, 2.0),
    pump: Pump { position: at(2.1, 1.3), litres_per_second: 2.0, heading_degrees: 300.0 },
    first_cover,
  }
}

fn is_in_box(square: Square, west: Int, south: Int, east: Int, north: Int) -> Bool {
  west <= square.x < east and south <= square.y < north
}

// A plain model of those ponds. Every square of water has a column of its own, and every answer is
// worked out from the columns' layers.
type Model { columns: Map<Square, Column>, undisturbed: Column, warmth: Map<Square, F64> }

fn Model.new(cover: Cover) -> Model {
  first = dry_column(cover.black_ice, cover.snow_ice, cover.snow)
  var columns = Map<Square, Column>()
  for x in 0..28 {
    for y in 0..12 {
      square = Square { x, y }
      if not 16 <= x < 18 and not is_in_box(square, 8, 0, 12, 6) { columns[square] = first }
    }
  }

  Model { columns, undisturbed: first, warmth: current.warmth_by_square(two_ponds(cover)) }
}

fn Model.pass(edit self, hour: Hour) {
  hour.act_on(edit @undisturbed, 0.0)
  for square, edit ice in @columns { hour.act_on(edit ice, @warmth.get(square) else 0.0) }
}

fn amount_of(materials: [Material], ice: Column) -> Int {
  ice.layers().filter(layer => materials.has(layer.material)).sum(layer => layer.thickness)
}

fn Model.chop(edit self) -> Chopping {
  var covered = 0, thickest_ice = 0, weight = 0
  for square, edit ice in @columns {
    if not is_in_box(square, 10, 4, 22, 8) or ice.layers().is_empty() { continue }
    covered += 1
    thickest_ice = max(thickest_ice, amount_of([:black_ice, :snow_ice], ice))
    weight += ice.layers().sum(layer => layer.thickness * layer.material.density)
    ice = Column.open_water()
  }

  kilograms = weight.ceil_div(16 * 1_000_000)
  minutes = covered.ceil_div(16) + kilograms.ceil_div(20)
  Chopping { square_metres: F64(covered) / 16.0, thickest_ice, kilograms, minutes }
}

fn Model.expect_to_match(self, lake: Lake) {
  far_ice = amount_of([:black_ice, :snow_ice], @undisturbed)
  expect lake.undisturbed_profile().layers == @undisturbed.layers()

  var open = Set<Square>(), thinned = List<ThinnedSquare>()
  for square, cover in @columns {
    ice = amount_of([:black_ice, :snow_ice], cover)
    black_ice = amount_of([:black_ice], cover)
    var danger = Hazard.untested_ice
    if ice == 0 {
      danger = :open_water
      open.add(square)
    } else if ice < far_ice or black_ice < @undisturbed.black_ice {
      danger = :thinned_ice
      thinned.push(ThinnedSquare { square, ice, black_ice })
    }

    expect lake.spot_at(square.centre())
      == :lake(Profile { layers: cover.layers(), total: cover.total(), hazard: danger })

    // Nothing is spent on following ordinary lake.
    is_reached = @warmth.has(square) or is_in_box(square, 10, 4, 22, 8)
    expect avanto.is_followed(lake, square)
      == (is_reached or cover.layers() != @undisturbed.layers())
  }

  expect lake.thinned_ice().sorted_by(listed => (listed.square.x, listed.square.y)) == thinned
  match lake.opening() {
    :unbounded => expect far_ice == 0
    :closed => expect open.is_empty()
    :open(shape) => {
      expect far_ice > 0 and shape.square_metres == F64(open.size) / 16.0
      for square, _ in @columns {
        around = shape.outlines.count(edge => grid.encloses(edge.corners, square.centre()))
        expect (around % 2 == 1) == open.has(square)
      }
    }
  }
}

table Place   | east: F64 | north: F64 {
  first_pond  | 0.6       | 2.4
  under_dock  | 2.1       | 1.3
  in_hole     | 5.1       | 1.6
  second_pond | 6.9       | 0.3
  between     | 4.2       | 2.0
}

// Some of these are on land, or have a flow or a heading that's out of range.
type Flow = Int where 0 <= it <= 5
type Heading = Int where -1 <= it <= 361
data AnyPump { place: Place, flow: Flow, heading: Heading? }

fn AnyPump.pump(self) -> Pump {
  Pump {
    position: at(@place.east, @place.north),
    litres_per_second: F64(@flow),
    heading_degrees: @heading.map(degrees => F64(degrees)),
  }
}

type Step = chop | frost | pumped_frost | snowstorm | thaw | one_hour(AnyHour) | new_pump(AnyPump)
type Steps = List<Step> where it.size <= 8

fn Step.hours(self) -> List<Hour> {
  match self {
    :chop | :new_pump(_) => []
    :frost => [hour_at(-25.0), hour_at(-30.0), hour_at(-20.0)]
    :pumped_frost => [hour_at(-12.0), pumping_at(-8.0), pumping_at(-3.0)]
    :snowstorm => [Hour { ..pumping_at(-2.0), precipitation_millimetres: 12.0 }, hour_at(-9.0)]
    :thaw => List.filled(6, pumping_at(15.0))
    :one_hour(hour) => [hour.hour()]
  }
}

fn compare_with_model(cover: Cover, steps: [Step]) {
  var lake = Lake.new(two_ponds(cover)), model = Model.new(cover)
  model.expect_to_match(lake)
  for step in steps {
    if step is :chop {
      work = model.chop()
      expect lake.chopping_work() == work
      expect lake.chop() == work
    }

    if step is :new_pump(any_pump) {
      new_site = Site { ..two_ponds(cover), pump: any_pump.pump() }
      var refusal: SiteProblem? = none
      lake.change_pump(new_site.pump) catch problem { refusal = problem }
      expect refusal == new_site.problem()
      if refusal is none { model.warmth = current.warmth_by_square(new_site) }
      model.expect_to_match(lake)
    }

    lake.pass_hours(step.hours())
    for hour in step.hours() { model.pass(hour) }
    model.expect_to_match(lake)
  }
}

test "a lake agrees with a model that has a column for every square" (steps: Steps) {
  compare_with_model(Cover { black_ice: 12_000, snow_ice: 5_000, snow: 9_000 }, steps)
}

test "a lake agrees with that model from freeze-up to break-up" {
  winter: List<Step> = [:pumped_frost, :frost, :snowstorm, :chop, :frost, :snowstorm, :pumped_frost]
  spring: List<Step> = [:chop, :thaw, :thaw, :thaw, :thaw, :chop]
  compare_with_model(Cover { black_ice: 0, snow_ice: 0, snow: 0 }, winter + spring)
}

test "a lake agrees with that model while its pump is carried from pond to pond" {
  var steps = List<Step>()
  for weather in [Step.pumped_frost, :snowstorm, :chop, :frost, :thaw, :thaw, :thaw] {
    for place in [Place.second_pond, :between, :first_pond] {
      steps += [:new_pump(AnyPump { place, flow: 1, heading: 90 }), weather]
    }
  }

  compare_with_model(Cover { black_ice: 12_000, snow_ice: 5_000, snow: 9_000 }, steps)
}
