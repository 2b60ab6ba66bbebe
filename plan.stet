// Plans the pump's hours from a forecast.

part of avanto

// What's planned for one day, and what the volunteers will find at its end.
pub data DayPlan {
  // The day's weather with the pump on or off, ready for `pass_hours`.
  hours: List<Hour>,
  pumped_hours: Int,
  watt_hours: Int,
  // The cost at the real prices, rounded up. It may be below 0.
  cents: Int,
  work: Chopping,
  // No choice of hours would keep the chopping within the limit.
  is_over_limit: Bool,
  // These two are from just before the chopping. Ice that isn't listed may be dangerous too.
  opening: Opening,
  thinned_ice: List<ThinnedSquare>,
}

// Each day's plan in order, and their totals.
pub data Plan { days: List<DayPlan>, pumped_hours: Int, watt_hours: Int, cents: Int, minutes: Int }

// Plans the cheapest run of the pump on each of 1 to 14 days, starting from the lake as it is now,
// which it doesn't change. The pump takes from 1 to 100,000 `watts`. `limit` is the most minutes
// that the club wants to chop on a morning, from 0 to 100,000.
export fn Lake.plan(self, watts: Int, limit: Int, days: [ForecastDay]) -> Plan fails PlanProblem {
  // Rule 7. Just the impossible requests are refused, each for its first problem.
  claim succeeds == forecast.is_possible(watts, limit, days)
  claim if fails PlanProblem(problem) { problem.is_first_in(watts, limit, days) }

  // Rules 9 and 10. Each day's plan is right for the lake that following the earlier ones leaves.
  claim if succeeds {
    result.days.size == days.size and @is_planned_by(result.days, watts, limit, days)
  }

  // The pump never runs while people swim, and never stops when the club has said that it must run.
  claim if succeeds {
    every at, day in days { result.days[at].keeps_settings(day.hours) }
  }

  claim if succeeds {
    result.pumped_hours == result.days.sum(day => day.pumped_hours)
      and result.watt_hours == result.days.sum(day => day.watt_hours)
      and result.cents == result.days.sum(day => day.cents)
      and result.minutes == result.days.sum(day => day.work.minutes)
  }

  if forecast.problem(watts, limit, days) is some(problem) { fail problem }

  var lake = copy self, planned = List<DayPlan>()
  for at, day in days {
    invariant planned.size == at and @is_planned_by(planned, watts, limit, days)
    invariant @after_days(planned) is some(followed) and identical(followed, lake)

    planned.push(lake.follow_best_hours(watts, limit, day.hours))
  }

  Plan {
    pumped_hours: planned.sum(day => day.pumped_hours),
    watt_hours: planned.sum(day => day.watt_hours),
    cents: planned.sum(day => day.cents),
    minutes: planned.sum(day => day.work.minutes),
    days: planned,
  }
}

// A price is in hundredths of a cent, for a thousand watt-hours.
const price_units_per_cent = 100_000

// Plans a day, and takes the lake through it and its chopping by the calls that the club will make.
fn Lake.follow_best_hours(edit self, watts: Int, limit: Int, day: [ForecastHour]) -> DayPlan {
  claim result.is_right_for(old self, watts, limit, day) and result.keeps_settings(day)
  claim (old self).after_day(result.hours) is some(morning) and identical(morning.lake, self)

  trial = TrialHole.new(upkeep.copy_hole(@patches))
  hours = schedule.best_hours(trial, day, limit)
  @pass_hours(hours) catch _ { panic("the forecast has been checked") }

  var price = 0
  for at, hour in hours {
    // The sum is at the real prices, of the hours that have been pumped so far.
    invariant price == price_of_first(at, hours, day)

    if hour.is_pump_on { price += day[at].price }
  }

  pumped_hours = hours.count(hour => hour.is_pump_on)
  opening = @opening()
  thinned_ice = @thinned_ice()
  work = @chop()
  DayPlan {
    hours,
    pumped_hours,
    watt_hours: watts * pumped_hours,
    cents: (watts * price).ceil_div(price_units_per_cent),
    work,
    is_over_limit: work.minutes > limit,
    opening,
    thinned_ice,
  }
}
