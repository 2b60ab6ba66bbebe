import ./samples { free_day }

fn chopped_lake() -> Lake {
  var lake = Lake.new(example_site())
  _ = lake.chop()
  lake
}

fn plan_for(day: ForecastDay, limit: Int = 15) -> DayPlan {
  chopped_lake().plan(750, limit, [day]).days[0]
}

fn DayPlan.pumped(self) -> List<Int> {
  span(0, @hours.size - 1).filter(at => @hours[at].is_pump_on)
}

fn span(first: Int, last: Int) -> List<Int> { List.filled_by(last - first + 1, at => first + at) }

test "the pump runs just long enough before the morning to meet the limit" {
  planned = plan_for(free_day())
  expect planned.pumped() == span(20, 23)
  expect (planned.pumped_hours, planned.watt_hours, planned.cents) == (4, 3000, 30)
  expect planned.work.square_metres == 10.0 and planned.work.kilograms == 97
  expect planned.work.minutes == 15 and not planned.is_over_limit
  expect planned.opening is :open(shape) and shape.square_metres == 2.0
  expect planned.thinned_ice.size == 6112
}

test "a limit of 0 takes a longer run, and a high one takes none" {
  strict = plan_for(free_day(), 0)
  expect strict.pumped() == span(12, 23) and strict.cents == 90

  easy = plan_for(free_day(), 30)
  expect easy.pumped().is_empty() and easy.work.minutes == 27
}

test "a longer run wins if it's cheaper" {
  var day = free_day()
  for at, edit hour in day.hours {
    hour.price = if 12 <= at <= 21 { 300 } else { 3000 }
  }

  planned = plan_for(day)
  expect planned.pumped() == span(16, 21) and planned.cents == 14
  expect planned.work.square_metres == 12.0 and planned.work.kilograms == 54
  expect planned.work.minutes == 15 and planned.opening == :closed
}

test "a price below 0 earns money, rounded up, but buys no more hours" {
  var day = free_day()
  for edit hour in day.hours { hour.price = -150 }

  planned = plan_for(day)
  expect planned.pumped() == span(20, 23) and planned.cents == -4
}

test "a run pauses for hours that are set off, and those that are set on are paid for" {
  var day = free_day()
  day.hours[0].pump = :on
  day.hours[20].pump = :off
  day.hours[21].pump = :off

  planned = plan_for(day)
  expect planned.pumped() == [0, 18, 19, 22, 23]
  expect planned.cents == 38 and planned.work.minutes == 15
}

test "with no free hours, the plan prices the club's own schedule" {
  var day = free_day()
  for at, edit hour in day.hours {
    hour.pump = if at <= 10 { :off } else { :on }
  }

  planned = plan_for(day)
  expect planned.pumped() == span(11, 23)
  expect (planned.watt_hours, planned.cents, planned.work.minutes) == (9750, 98, 0)
}

test "a pump that doesn't help isn't run, even on a day that's over the limit" {
  var day = free_day()
  for edit hour in day.hours { hour.bottom_water_celsius = 0.0 }

  planned = plan_for(day)
  expect planned.pumped().is_empty() and planned.is_over_limit and planned.work.minutes == 27
}

test "each day is planned from what the one before leaves, and the lake itself stays as it was" {
  var mild = free_day()
  for edit hour in mild.hours { hour.air_celsius = -2.0 }

  lake = Lake.new(example_site())
  plan = lake.plan(750, 15, [free_day(), free_day(), mild])
  expect plan.days.map(day => (day.pumped(), day.cents, day.work.minutes, day.is_over_limit))
    == [(span(0, 23), 180, 19, true), (span(20, 23), 30, 15, false), (span(22, 23), 15, 11, false)]
  expect (plan.pumped_hours, plan.watt_hours, plan.cents, plan.minutes) == (30, 22_500, 225, 45)
  expect lake.chopping_work().minutes == 68
}

test "a bad request gets no plan" {
  lake = Lake.new(small_site())
  expect lake.plan(0, 15, []) fails :bad_power
  expect lake.plan(750, 15, List.filled(15, free_day())) fails :bad_day_count
  expect lake.plan(750, 15, [free_day(), free_day(each(0, 49))]) fails :bad_day_length(
    forecast.BadDayLength { day: 1 }
  )
}
