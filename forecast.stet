// What the club gives when it asks for a plan, and what can be wrong with that.

import ./weather { Hour, Reading }

// The most power that a pump may take.
export const max_pump_watts = 100_000

// The highest limit on a morning's chopping, in minutes.
export const max_chopping_limit = 100_000

const max_days = 14
const max_hours_in_day = 48

// In hundredths of a cent per kWh.
const min_price = -5000
const max_price = 50_000

// The plan chooses whether the pump runs in an hour that's `free`.
pub type PumpSetting = free | on | off

// One hour of a forecast. Its five readings have the same ranges as an Hour's.
pub data ForecastHour {
  air_celsius: F64,
  wind_metres_per_second: F64,
  sun_watts_per_square_metre: F64,
  precipitation_millimetres: F64,
  bottom_water_celsius: F64,
  // In hundredths of a cent per kWh, from -5,000 to 50,000.
  price: Int,
  pump: PumpSetting,
}

// From 1 to 48 hours, which end with a morning's chopping.
pub data ForecastDay { hours: List<ForecastHour> }

// Returns the hour as the lake takes it.
pub fn ForecastHour.with_pump(self, is_pump_on: Bool) -> Hour {
  Hour {
    air_celsius: @air_celsius,
    wind_metres_per_second: @wind_metres_per_second,
    sun_watts_per_square_metre: @sun_watts_per_square_metre,
    precipitation_millimetres: @precipitation_millimetres,
    bottom_water_celsius: @bottom_water_celsius,
    is_pump_on,
  }
}

// Returns the hour for a look at its readings, which don't depend on the pump.
fn ForecastHour.weather(self) -> Hour { @with_pump(is_pump_on: false) }

pub data BadDayLength { day: Int }
pub data BadReading { day: Int, hour: Int, reading: Reading }
pub data BadPrice { day: Int, hour: Int }

// The first thing that's out of range in a request for a plan. Days and hours are counted from 0.
pub type PlanProblem =
  | bad_power
  | bad_limit
  | bad_day_count
  | bad_day_length(BadDayLength)
  | bad_reading(BadReading)
  | bad_price(BadPrice)

// The spec functions have numbers of their own, so that they don't share a slip with the code.
spec fn ForecastHour.is_possible(self) -> Bool {
  @weather().is_possible() and -5000 <= @price <= 50_000
}

spec fn ForecastDay.is_possible(self) -> Bool {
  1 <= @hours.size <= 48 and every hour in @hours { hour.is_possible() }
}

pub spec fn is_possible(watts: Int, limit: Int, days: [ForecastDay]) -> Bool {
  1 <= watts <= 100_000
    and 0 <= limit <= 100_000
    and 1 <= days.size <= 14
    and every day in days { day.is_possible() }
}

// Says whether a request has this problem, and none that's looked for before it.
pub spec fn PlanProblem.is_first_in(self, watts: Int, limit: Int, days: [ForecastDay]) -> Bool {
  if not 1 <= watts <= 100_000 { return self is :bad_power }
  if not 0 <= limit <= 100_000 { return self is :bad_limit }
  if not 1 <= days.size <= 14 { return self is :bad_day_count }

  match self {
    :bad_power | :bad_limit | :bad_day_count => false
    :bad_day_length(bad) =>
      is_good_before_day(days, bad.day) and not 1 <= days[bad.day].hours.size <= 48
    :bad_reading(bad) => is_good_before_hour(days, bad.day, bad.hour)
      and not days[bad.day].hours[bad.hour].weather().is_in_range(bad.reading)
    :bad_price(bad) => is_good_before_hour(days, bad.day, bad.hour)
      and days[bad.day].hours[bad.hour].weather().is_possible()
      and not days[bad.day].hours[bad.hour].is_possible()
  }
}

spec fn is_good_before_day(days: [ForecastDay], day: Int) -> Bool {
  0 <= day < days.size and every earlier in days[..day] { earlier.is_possible() }
}

spec fn is_good_before_hour(days: [ForecastDay], day: Int, hour: Int) -> Bool {
  is_good_before_day(days, day)
    and 0 <= hour < days[day].hours.size <= 48
    and every earlier in days[day].hours[..hour] { earlier.is_possible() }
}

// Returns the first problem with a request for a plan.
pub fn problem(watts: Int, limit: Int, days: [ForecastDay]) -> PlanProblem? {
  claim (result is none) == is_possible(watts, limit, days)
  claim if result is some(found) { found.is_first_in(watts, limit, days) }

  if not 1 <= watts <= max_pump_watts { return :bad_power }
  if not 0 <= limit <= max_chopping_limit { return :bad_limit }
  if not 1 <= days.size <= max_days { return :bad_day_count }

  for day, forecast in days {
    if not 1 <= forecast.hours.size <= max_hours_in_day {
      return :bad_day_length(BadDayLength { day })
    }

    for hour, entry in forecast.hours {
      if entry.weather().bad_reading() is some(reading) {
        return :bad_reading(BadReading { day, hour, reading })
      }

      if not min_price <= entry.price <= max_price { return :bad_price(BadPrice { day, hour }) }
    }
  }

  none
}
