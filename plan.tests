import random
import ./sample_lakes { chopped_lake }
import ./samples {
  AnyHour, example_site, free_day, hour_at, pumping_at, rectangle, small_site, snowing_at,
}

fn plan_for(day: ForecastDay, limit: Int = 15) -> DayPlan {
  chopped_lake().plan(750, limit, [day]).days[0]
}

fn DayPlan.pumped(self) -> List<Int> {
  span(0, @hours.size - 1).filter(at => @hours[at].is_pump_on)
}

fn span(first: Int, last: Int) -> List<Int> { List.filled_by(last - first + 1, at => first + at) }

test "the pump runs just long enough before the morning to meet the limit" {
  planned = plan_for(free_day())
  expect planned.pumped() == span(20, 23)
  expect (planned.pumped_hours, planned.watt_hours, planned.cents) == (4, 3000, 30)
  expect planned.work.square_metres == 10.0 and planned.work.kilograms == 97
  expect planned.work.minutes == 15 and not planned.is_over_limit
  expect planned.opening is :open(shape) and shape.square_metres == 2.0
  expect planned.thinned_ice.size == 6112
}

test "a limit of 0 takes a longer run, and a high one takes none" {
  strict = plan_for(free_day(), 0)
  expect strict.pumped() == span(12, 23) and strict.cents == 90

  easy = plan_for(free_day(), 30)
  expect easy.pumped().is_empty() and easy.work.minutes == 27
}

test "a longer run wins if it's cheaper" {
  var day = free_day()
  for at, edit hour in day.hours {
    hour.price = if 12 <= at <= 21 { 300 } else { 3000 }
  }

  planned = plan_for(day)
  expect planned.pumped() == span(16, 21) and planned.cents == 14
  expect planned.work.square_metres == 12.0 and planned.work.kilograms == 54
  expect planned.work.minutes == 15 and planned.opening == :closed
}

test "a price below 0 earns money, rounded up, but buys no more hours" {
  var day = free_day()
  for edit hour in day.hours { hour.price = -150 }

  planned = plan_for(day)
  expect planned.pumped() == span(20, 23) and planned.cents == -4
}

test "a run pauses for hours that are set off, and those that are set on are paid for" {
  var day = free_day()
  day.hours[0].pump = :on
  day.hours[20].pump = :off
  day.hours[21].pump = :off

  planned = plan_for(day)
  expect planned.pumped() == [0, 18, 19, 22, 23]
  expect planned.cents == 38 and planned.work.minutes == 15
}

test "with no free hours, the plan prices the club's own schedule" {
  var day = free_day()
  for at, edit hour in day.hours {
    hour.pump = if at <= 10 { :off } else { :on }
  }

  planned = plan_for(day)
  expect planned.pumped() == span(11, 23)
  expect (planned.watt_hours, planned.cents, planned.work.minutes) == (9750, 98, 0)
}

test "a pump that doesn't help isn't run, even on a day that's over the limit" {
  var day = free_day()
  for edit hour in day.hours { hour.bottom_water_celsius = 0.0 }

  planned = plan_for(day)
  expect planned.pumped().is_empty() and planned.is_over_limit and planned.work.minutes == 27
}

test "each day is planned from what the one before leaves, and the lake itself stays as it was" {
  var mild = free_day()
  for edit hour in mild.hours { hour.air_celsius = -2.0 }

  lake = Lake.new(example_site())
  plan = lake.plan(750, 15, [free_day(), free_day(), mild])
  expect plan.days.map(day => (day.pumped(), day.cents, day.work.minutes, day.is_over_limit))
    == [(span(0, 23), 180, 19, true), (span(20, 23), 30, 15, false), (span(22, 23), 15, 11, false)]
  expect (plan.pumped_hours, plan.watt_hours, plan.cents, plan.minutes) == (30, 22_500, 225, 45)
  expect lake.chopping_work().minutes == 68
}

test "a bad request gets no plan" {
  lake = Lake.new(small_site())
  expect lake.plan(0, 15, []) fails :bad_power
  expect lake.plan(750, 15, List.filled(15, free_day())) fails :bad_day_count
  expect lake.plan(750, 15, [free_day(), free_day(each(0, 49))]) fails :bad_day_length(
    forecast.BadDayLength { day: 1 }
  )
}

// A plain model of the choice. It takes the whole lake through each allowed choice, and then knocks
// them out one rule at a time.
data Trial { hours: List<Hour>, prices: List<Int>, minutes: Int, start: Int }

fn try_out(take lake: Lake, day: [ForecastHour], run: [Int]) -> Trial {
  var hours = List<Hour>(), prices = List<Int>()
  for at, hour in day {
    is_pump_on = hour.pump is :on or run.has(at)
    hours.push(hour.with_pump(is_pump_on))
    if is_pump_on { prices.push(hour.price) }
  }

  lake.pass_hours(hours)
  Trial { hours, prices, minutes: lake.chop().minutes, start: run.first() else 0 }
}

fn keep_lowest(edit trials: List<Trial>, score: fn(Trial) -> Int) {
  lowest = trials.map(trial => score(trial)).min()
  trials.retain(trial => score(trial) == lowest)
}

fn winner(lake: Lake, limit: Int, day: [ForecastHour]) -> Trial {
  free = span(0, day.size - 1).filter(at => day[at].pump is :free)
  var trials: List<Trial> = [try_out(lake, day, [])]
  for first in 0..free.size {
    for last in first..free.size { trials.push(try_out(copy lake, day, free[first..last + 1])) }
  }

  if trials.any(trial => trial.minutes <= limit) {
    trials.retain(trial => trial.minutes <= limit)
  } else {
    keep_lowest(edit trials, trial => trial.minutes)
  }

  keep_lowest(edit trials, trial => trial.prices.filter(price => price > 0).sum())
  keep_lowest(edit trials, trial => trial.prices.size)
  keep_lowest(edit trials, trial => trial.minutes)
  keep_lowest(edit trials, trial => -trial.start)
  expect trials.size == 1
  trials[0]
}

fn follow_and_compare(take lake: Lake, watts: Int, limit: Int, days: [ForecastDay]) {
  plan = lake.plan(watts, limit, days)
  expect plan.days.size == days.size

  for at, planned in plan.days {
    best = winner(lake, limit, days[at].hours)
    expect planned.hours == best.hours and planned.is_over_limit == (best.minutes > limit)
    expect planned.pumped_hours == best.prices.size
    expect planned.watt_hours == watts * best.prices.size
    expect 0 <= planned.cents * 100 * 1000 - watts * best.prices.sum() < 100 * 1000

    lake.pass_hours(planned.hours)
    expect lake.opening() == planned.opening and lake.thinned_ice() == planned.thinned_ice
    expect lake.chop() == planned.work
  }
}

// There are few prices and ordinary skies, so that choices often tie.
table Tariff | price: Int {
  lowest     | -5000
  nothing    | 0
  low        | 1
  usual      | 1000
  double     | 2000
  highest    | 50_000
}

type Sky = frost | hard_frost | snow | thaw | other(AnyHour)
data AnyForecastHour { sky: Sky, tariff: Tariff, is_set: Bool, pump: forecast.PumpSetting }
type AnyDay = List<AnyForecastHour> where 1 <= it.size <= 6
type AnyDays = List<AnyDay> where 1 <= it.size <= 2
type Watts = Int where 1 <= it <= 100_000
type Limit = Int where 0 <= it <= 6

fn AnyForecastHour.hour(self) -> ForecastHour {
  hour = match @sky {
    :frost => hour_at(-2.0)
    :hard_frost => hour_at(-12.0)
    :snow => snowing_at(-1.0)
    :thaw => hour_at(3.0)
    :other(any_hour) => any_hour.hour()
  }

  forecast_hour = ForecastHour {
    air_celsius: hour.air_celsius,
    wind_metres_per_second: hour.wind_metres_per_second,
    sun_watts_per_square_metre: hour.sun_watts_per_square_metre,
    precipitation_millimetres: hour.precipitation_millimetres,
    bottom_water_celsius: hour.bottom_water_celsius,
    price: @tariff.price,
    pump: if @is_set { @pump } else { :free },
  }

  expect forecast_hour.with_pump(hour.is_pump_on) == hour
  forecast_hour
}

// The smallest pump, with a long hole whose far end is out of its reach.
fn narrow_lake() -> Lake {
  Lake.new(Site {
    ..example_site(),
    hole: rectangle(-0.5, 8.0, 0.5, 13.0),
    pump: site.Pump { ..example_site().pump, litres_per_second: 1.0 },
    first_cover: site.Cover { black_ice: 500, snow_ice: 0, snow: 0 },
  })
}

test "any plan is the plain model's winner, and comes true" (
  watts: Watts,
  limit: Limit,
  days: AnyDays,
) {
  forecasts = days.map(day => ForecastDay { hours: day.map(hour => hour.hour()) })
  follow_and_compare(narrow_lake(), watts, limit, forecasts)
}

test "so is a plan that's made after the pump has run somewhere else" (limit: Limit, day: AnyDay) {
  var lake = narrow_lake()
  lake.pass_hours(List.filled(3, pumping_at(-2.0)))
  position = Point { east: 0.5, north: 12.0 }
  lake.change_pump(Pump { position, litres_per_second: 1.5, heading_degrees: 20.0 })
  follow_and_compare(lake, 750, limit, [ForecastDay { hours: day.map(hour => hour.hour()) }])
}

test "two weeks of changing weather and prices agree with that model" {
  var rng = random.new(2027), days = List<ForecastDay>()
  skies: List<Sky> = [:frost, :frost, :frost, :hard_frost, :snow, :thaw]
  for _ in 0..14 {
    days.push(ForecastDay {
      hours: List.filled_by(
        5,
        _ => AnyForecastHour {
          sky: skies[rng.below(6)],
          tariff: Tariff.all[rng.below(6)],
          is_set: rng.below(3) == 0,
          pump: forecast.PumpSetting.all[rng.below(3)],
        }.hour(),
      ),
    })
  }

  follow_and_compare(narrow_lake(), 750, each(0..8), days)
}
