// Chooses the hours in which the pump runs on one day.

import ./forecast { ForecastHour }
import ./hole { Hole }
import ./weather { Hour }

// The pump runs in the free hours from `start` up to, but not including, `end`.
data Run { start: Int, end: Int }

const no_run = Run { start: 0, end: 0 }

fn Run.is_pump_on(self, at: Int, hour: ForecastHour) -> Bool {
  match hour.pump {
    :on => true
    :off => false
    :free => @start <= at < @end
  }
}

fn Run.hours(self, day: [ForecastHour]) -> List<Hour> {
  List.filled_by(day.size, at => day[at].with_pump(@is_pump_on(at, day[at])))
}

// A run, and what it's judged by. `price` is the sum for the pumped hours, with none below 0.
data Choice { run: Run, price: Int, pumped_hours: Int, minutes: Int }

fn Choice.new(day: [ForecastHour], run: Run, minutes: Int) -> Choice {
  var price = 0, pumped_hours = 0
  for at, hour in day {
    if run.is_pump_on(at, hour) {
      price += max(hour.price, 0)
      pumped_hours += 1
    }
  }

  Choice { run, price, pumped_hours, minutes }
}

// The lowest rank wins. All the choices that are within the limit tie on its first part.
fn Choice.rank(self, limit: Int) -> (Int, Int, Int, Int, Int) {
  (max(@minutes, limit), @price, @pumped_hours, @minutes, -@run.start)
}

fn minutes_after(take hole: Hole, hours: [Hour]) -> Int {
  for hour in hours { hole.pass(hour) }
  hole.minutes()
}

// Returns the day's hours, with the pump on as the best choice has it. `limit` is the most minutes
// that the club wants to chop. The forecast can't have a problem.
pub fn best_hours(hole: Hole, day: [ForecastHour], limit: Int) -> List<Hour> {
  var best = Choice.new(day, no_run, minutes_after(hole, no_run.hours(day)))
  for start in 0..day.size {
    for last in start..day.size {
      if day[start].pump is not :free or day[last].pump is not :free { continue }

      run = Run { start, end: last + 1 }
      choice = Choice.new(day, run, minutes_after(copy hole, run.hours(day)))
      if choice.rank(limit) < best.rank(limit) { best = choice }
    }
  }

  best.run.hours(day)
}
