// Says which of a day's choices is the best, for claims. Here `hole` is always the hole's patches
// at the start of the day.

part of schedule

spec fn Run.is_allowed(self, day: [ForecastHour]) -> Bool {
  self == no_run
    or (0 <= @start < @end <= day.size
      and day[@start].pump is :free
      and day[@end - 1].pump is :free)
}

spec fn Run.pumps_in(self, day: [ForecastHour], at: Int) -> Bool {
  day.get(at) is some(hour)
    and (hour.pump is :on or (hour.pump is not :off and @start <= at < @end))
}

spec fn Run.hours(self, day: [ForecastHour]) -> [Hour] {
  claim result.size == day.size
  claim every at in 0..day.size { identical(result[at], day[at].with_pump(@pumps_in(day, at))) }

  last = day.last() else return []
  @hours(day[..day.size - 1]) + [last.with_pump(@pumps_in(day, day.size - 1))]
}

spec data Score { minutes: Int, price: Int, pumped_hours: Int, start: Int }

spec fn Run.score(self, hole: [Patch], day: [ForecastHour]) -> Score {
  opaque

  Score {
    minutes: minutes_to_chop(patches_after(hole, @hours(day))),
    price: range_list(0, day.size).sum(at => @price_in(day, at)),
    pumped_hours: range_list(0, day.size).count(at => @pumps_in(day, at)),
    start: @start,
  }
}

spec fn Run.price_in(self, day: [ForecastHour], at: Int) -> Int {
  if @pumps_in(day, at) and day[at].price > 0 { day[at].price } else { 0 }
}

spec fn Score.beats(self, other: Score, limit: Int) -> Bool {
  if (@minutes <= limit) != (other.minutes <= limit) { return @minutes <= limit }
  if @minutes > limit and @minutes != other.minutes { return @minutes < other.minutes }
  if @price != other.price { return @price < other.price }
  if @pumped_hours != other.pumped_hours { return @pumped_hours < other.pumped_hours }
  if @minutes != other.minutes { return @minutes < other.minutes }
  @start > other.start
}

// Rule 10. Says whether these are the hours of an allowed choice that no other beats.
pub spec fn are_best(hours: [Hour], hole: [Patch], day: [ForecastHour], limit: Int) -> Bool {
  any run: Run {
    run.is_best(hole, day, limit) and identical(hours, run.hours(day))
  }
}

spec fn Run.is_best(self, hole: [Patch], day: [ForecastHour], limit: Int) -> Bool {
  @is_allowed(day) and every other: Run {
    not (other.is_allowed(day) and other.score(hole, day).beats(@score(hole, day), limit))
  }
}
