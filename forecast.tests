import ./samples { free_day }

test "the power, the limit and the number of days are checked in that order" {
  expect problem(each(Int.min_value(), 0, 100_001), -1, []) == :bad_power
  expect problem(750, each(-1, 100_001), []) == :bad_limit
  expect problem(750, 15, List.filled(each(0, 15), free_day(0))) == :bad_day_count
}

test "a request may be at either end of each range" {
  var day = free_day(each(1, 48))
  day.hours[0].price = each(-5000, 50_000)
  expect problem(each(1, 100_000), each(0, 100_000), List.filled(each(1, 14), day)) is none
}

test "a day's length is checked before its hours, and after the day before" {
  var bad = free_day(each(0, 49))
  for edit hour in bad.hours { hour.price = -5001 }
  expect problem(750, 15, [free_day(), bad]) == :bad_day_length(BadDayLength { day: 1 })

  var before = free_day()
  before.hours[23].price = -5001
  expect problem(750, 15, [before, bad]) == :bad_price(BadPrice { day: 0, hour: 23 })
}

test "an hour's price is checked after its readings, and before the next hour's" {
  var day = free_day()
  day.hours[2].price = 50_001
  day.hours[3].wind_metres_per_second = -1.0
  expect problem(750, 15, [free_day(), day]) == :bad_price(BadPrice { day: 1, hour: 2 })

  day.hours[2].wind_metres_per_second = -1.0
  expect problem(750, 15, [free_day(), day])
    == :bad_reading(BadReading { day: 1, hour: 2, reading: :wind })
}

test "the first reading that isn't a number is named, however the pump is set" {
  reading = each(Reading.all)
  numbers = Reading.all.map(other => if Int(other) < Int(reading) { 1.0 } else { 0.0 / 0.0 })
  hour = ForecastHour {
    air_celsius: numbers[0],
    wind_metres_per_second: numbers[1],
    sun_watts_per_square_metre: numbers[2],
    precipitation_millimetres: numbers[3],
    bottom_water_celsius: numbers[4],
    price: 1000,
    pump: each(PumpSetting.all),
  }

  expect problem(750, 15, [ForecastDay { hours: [hour] }])
    == :bad_reading(BadReading { day: 0, hour: 0, reading })
}
