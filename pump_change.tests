import ./sample_lakes { chopped_lake, open_area, profile_at }
import ./samples { at, example_site, free_day, hour_at, pumping_at, stack }

fn pump_at(east: F64, north: F64, litres_per_second: F64 = 20.0, heading: F64? = none) -> Pump {
  Pump { position: at(east, north), litres_per_second, heading_degrees: heading }
}

fn Lake.pass_night(edit self, is_pump_on: Bool = true) {
  @pass_hours(List.filled(12, Hour { ..hour_at(-12.0), wind_metres_per_second: 3.0, is_pump_on }))
}

// The work's area, weight and minutes, the opening's area, and the number of thinned squares.
fn Lake.figures(self) -> (F64, Int, Int, F64, Int) {
  work = @chopping_work()
  (work.square_metres, work.kilograms, work.minutes, open_area(self), @thinned_ice().size)
}

const usual_figures = (1.375, 3, 3, 10.625, 5974)

// Even the order of the thinned squares and the outlines has to match.
fn expect_same_results(lake: Lake, other: Lake) {
  expect lake.chopping_work() == other.chopping_work() and lake.opening() == other.opening()
  expect lake.thinned_ice() == other.thinned_ice()
  expect lake == other
}

test "a pump that's moved before any hour gives the results of a site that always had it" {
  pump = pump_at(0.0, 7.0, 10.0, 0.0)
  var lake = chopped_lake(), other = Lake.new(Site { ..example_site(), pump })
  lake.change_pump(pump)
  lake.pass_night()
  expect lake.figures() == (10.8125, 120, 17, 1.1875, 3016)

  _ = other.chop()
  other.pass_night()
  expect_same_results(lake, other)
}

test "a pump that's moved away opens the ice there, and no longer warms its old place" {
  var lake = chopped_lake()
  lake.pass_night(is_pump_on: false)
  lake.change_pump(pump_at(60.0, 40.0))
  lake.pass_night()

  work = lake.chopping_work()
  expect (work.square_metres, work.kilograms, work.minutes) == (12.0, 632, 44)
  expect open_area(lake) == 0.5 and profile_at(lake, 60.0, 40.0).hazard == :open_water
  expect stack(profile_at(lake, 0.0, 15.0).layers) == [(:black_ice, 133_787)]
  expect profile_at(lake, 0.0, 15.0) == lake.undisturbed_profile()
  expect profile_at(lake, 0.0, 15.0).hazard == :untested_ice
}

test "turning the pump up changes nothing at once, and carries on from the ice that's there" {
  var lake = chopped_lake()
  lake.pass_night()
  expect lake.figures() == usual_figures
  lake.change_pump(pump_at(0.0, 9.0, 40.0))
  expect lake.figures() == usual_figures

  _ = lake.chop()
  lake.pass_night()
  expect lake.figures() == (0.0, 0, 0, 12.0, 12_351)
  expect stack(profile_at(lake, 0.0, 15.0).layers) is [(:black_ice, 100_500..=101_000)]
}

test "giving the same pump again changes nothing" {
  var lake = chopped_lake()
  lake.pass_night()
  var other = copy lake
  lake.change_pump(example_site().pump)
  expect_same_results(lake, other)

  _ = lake.chop()
  lake.pass_night()
  expect lake.figures() == usual_figures

  _ = other.chop()
  other.pass_night()
  expect_same_results(lake, other)
}

test "a pump is refused for its position, then its flow, then its heading, and the old one stays" {
  var lake = chopped_lake()
  expect lake.change_pump(pump_at(0.0, -5.0, 0.0)) fails :pump_outside_lake
  expect lake.change_pump(pump_at(0.0, 9.0, 501.0, 361.0)) fails :bad_flow
  expect lake.change_pump(pump_at(0.0, 9.0, 0.0 / 0.0)) fails :bad_flow
  expect lake.change_pump(pump_at(0.0, 9.0, 20.0, 361.0)) fails :bad_heading
  expect_same_results(lake, chopped_lake())

  lake.pass_night()
  expect lake.figures() == usual_figures
}

test "a plan after a change uses the new pump, and comes true" {
  var lake = chopped_lake()
  lake.change_pump(pump_at(0.0, 9.0, 40.0))
  planned = lake.plan(750, 15, [free_day()]).days[0]
  expect planned.hours.map(hour => hour.is_pump_on) == List.filled_by(24, hour => hour >= 21)
  expect planned.cents == 23
  expect (planned.work.square_metres, planned.work.kilograms, planned.work.minutes)
    == (8.0625, 54, 12)

  lake.pass_hours(planned.hours)
  expect lake.opening() == planned.opening and lake.thinned_ice() == planned.thinned_ice
  expect lake.chop() == planned.work
}

test "places where the pump never ran leave nothing to follow" {
  var lake = chopped_lake()
  for step in 0..200 { lake.change_pump(pump_at(-400.0 + 4.0 * F64(step), 100.0)) }
  lake.change_pump(example_site().pump)
  expect_same_results(lake, chopped_lake())

  lake.pass_night()
  expect lake.figures() == usual_figures
}

test "thinned ice and open water that the pump leaves behind stay in the results" {
  var lake = Lake.new(Site { ..example_site(), pump: pump_at(60.0, 40.0) })
  lake.pass_night()
  lake.pass_night()
  var stopped = copy lake

  lake.change_pump(pump_at(-60.0, 40.0))
  expect profile_at(lake, 60.0, 40.0).hazard == :open_water
  expect lake.opening() == stopped.opening() and lake.thinned_ice() == stopped.thinned_ice()

  // They then freeze just as if the pump had been switched off.
  lake.pass_night()
  stopped.pass_night(is_pump_on: false)
  expect profile_at(lake, 60.0, 40.0).hazard == :thinned_ice
  expect lake.thinned_ice().filter(listed => listed.square.x > 0) == stopped.thinned_ice()
}

test "a pump that comes back finds its ice as if it had stayed, and been off" {
  var lake = Lake.new(example_site()), stayed = Lake.new(example_site())
  for (east, north) in [(0.0, 9.0), (60.0, 40.0), (0.0, 9.0)] {
    lake.change_pump(pump_at(east, north))
    lake.pass_night()
    stayed.pass_night(is_pump_on: east == 0.0)
  }

  work = lake.chopping_work()
  expect (work.square_metres, work.kilograms, work.minutes) == (10.375, 569, 40)
  expect work == stayed.chopping_work()

  near = profile_at(lake, 0.0, 15.0)
  expect near.hazard == :thinned_ice and near.total == 128_025
  expect near == profile_at(stayed, 0.0, 15.0)

  far = profile_at(lake, 60.0, 40.0)
  expect far.hazard == :thinned_ice and far.total == 31_858
}

test "ice that was left behind is forgotten once it matches the rest of the lake" {
  var lake = chopped_lake()
  for east in [-100.0, 0.0, 100.0] {
    lake.change_pump(pump_at(east, 100.0))
    lake.pass_night()
  }

  lake.change_pump(example_site().pump)
  lake.pass_night()
  expect lake.patches.size > 3 * chopped_lake().patches.size

  lake.pass_hours(List.filled(72, hour_at(15.0)))
  expect lake.opening() == :unbounded
  expect lake.patches.keys() == chopped_lake().patches.keys()
}

// Without snow on it, the old opening freezes faster than the lake around it.
test "ice that was left behind is kept even if it's thicker than the rest of the lake" {
  first_cover = site.Cover { black_ice: 50_000, snow_ice: 0, snow: 12_000 }
  var lake = Lake.new(Site { ..example_site(), pump: pump_at(60.0, 40.0, 4.0), first_cover })
  lake.pass_hours(List.filled(24, pumping_at(-1.0)))
  lake.pass_hours(List.filled(240, hour_at(-20.0)))
  thick = profile_at(lake, 60.0, 40.0)
  expect thick.hazard == :untested_ice and thick.total > lake.undisturbed_profile().total

  lake.change_pump(example_site().pump)
  expect profile_at(lake, 60.0, 40.0) == thick
}
