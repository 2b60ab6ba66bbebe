// Says what makes a plan right, for claims.

part of avanto

// What the club finds in the morning, and the lake that its chopping leaves.
data Morning { opening: Opening, thinned_ice: List<ThinnedSquare>, work: Chopping, lake: Lake }

// Makes the calls that the club makes in a day. Returns none if the lake refuses the hours.
fn Lake.after_day(take self, hours: [Hour]) -> Morning? {
  @pass_hours(hours) catch _ { return none }
  opening = @opening()
  thinned_ice = @thinned_ice()
  work = @chop()
  Morning { opening, thinned_ice, work, lake: self }
}

spec fn Lake.after_days(self, planned: [DayPlan]) -> Lake? {
  last = planned.last() else return self
  before = try @after_days(planned[..planned.size - 1])
  before.after_day(last.hours)?.lake
}

// Says whether these are the right plans for the first days of a forecast.
spec fn Lake.is_planned_by(
  self,
  planned: [DayPlan],
  watts: Int,
  limit: Int,
  days: [ForecastDay],
) -> Bool {
  last = planned.last() else return true
  earlier = planned[..planned.size - 1]
  @is_planned_by(earlier, watts, limit, days)
    and @after_days(earlier) is some(lake)
    and days.get(earlier.size) is some(day)
    and last.is_right_for(lake, watts, limit, day.hours)
}

spec fn DayPlan.is_right_for(
  self,
  lake: Lake,
  watts: Int,
  limit: Int,
  day: [ForecastHour],
) -> Bool {
  opaque

  @comes_true_on(lake)
    and schedule.are_best(@hours, lake.hole_patches(), day, limit)
    and @is_over_limit == (@work.minutes > limit)
    and @pumped_hours == @hours.count(hour => hour.is_pump_on)
    and @watt_hours == watts * @pumped_hours
    and 0 <= @cents * 100 * 1000 - watts * price_of_first(day.size, @hours, day) < 100 * 1000
}

// Rule 9.
spec fn DayPlan.comes_true_on(self, lake: Lake) -> Bool {
  lake.after_day(@hours) is some(morning)
    and identical(@work, morning.work)
    and identical(@opening, morning.opening)
    and identical(@thinned_ice, morning.thinned_ice)
}

// Adds up the real prices of the pumped hours, among the day's first `count`.
spec fn price_of_first(count: Int, hours: [Hour], day: [ForecastHour]) -> Int {
  range_list(0, count)
    .sum(at => if hours.get(at)?.is_pump_on == true { day.get(at)?.price else 0 } else { 0 })
}

spec fn DayPlan.keeps_settings(self, day: [ForecastHour]) -> Bool {
  @hours.size == day.size and every at, hour in day {
    hour.pump is :free or @hours[at].is_pump_on == (hour.pump is :on)
  }
}
