// Chooses the hours in which the pump runs on one day.

import ./forecast { ForecastHour }
import ./hole { Hole }
import ./weather { Hour }

// The pump runs in the free hours from `start` up to, but not including, `end`.
data Run { start: Int, end: Int }

const no_run = Run { start: 0, end: 0 }

fn Run.is_pump_on(self, at: Int, hour: ForecastHour) -> Bool {
  match hour.pump {
    :on => true
    :off => false
    :free => @start <= at < @end
  }
}

fn Run.hour(self, day: [ForecastHour], at: Int) -> Hour {
  day[at].with_pump(@is_pump_on(at, day[at]))
}

// A run, and what it's judged by. `price` is the sum for the pumped hours, with none below 0.
data Choice { run: Run, price: Int, pumped_hours: Int, minutes: Int }

fn Choice.new(day: [ForecastHour], run: Run, minutes: Int) -> Choice {
  var price = 0, pumped_hours = 0
  for at, hour in day {
    if run.is_pump_on(at, hour) {
      price += max(hour.price, 0)
      pumped_hours += 1
    }
  }

  Choice { run, price, pumped_hours, minutes }
}

// The lowest rank wins. All the choices that are within the limit tie on its first part.
fn Choice.rank(self, limit: Int) -> (Int, Int, Int, Int, Int) {
  (max(@minutes, limit), @price, @pumped_hours, @minutes, -@run.start)
}

// Returns the day's hours, with the pump on as the best choice has it. `limit` is the most minutes
// that the club wants to chop. The forecast can't have a problem.
pub fn best_hours(hole: Hole, day: [ForecastHour], limit: Int) -> List<Hour> {
  run = best_choice(hole, day, limit).run
  List.filled_by(day.size, at => run.hour(day, at))
}

// Tries every run, since more pumping needn't mean less chopping. Runs share the hours that they
// begin with, so those are only worked out once.
fn best_choice(hole: Hole, day: [ForecastHour], limit: Int) -> Choice {
  var best = finish_day(hole, day, no_run), waiting = copy hole
  for start in 0..day.size {
    if day[start].pump is :free { try_runs_from(start, copy waiting, day, limit, edit best) }
    waiting.pass(no_run.hour(day, start))
  }

  best
}

// The hole is as it would be when these runs start.
fn try_runs_from(start: Int, take hole: Hole, day: [ForecastHour], limit: Int, edit best: Choice) {
  for last in start..day.size {
    run = Run { start, end: last + 1 }
    hole.pass(run.hour(day, last))
    if day[last].pump is not :free { continue }

    choice = finish_day(copy hole, day, run)
    if choice.rank(limit) < best.rank(limit) { best = choice }
  }
}

// The hole is as it would be when the run ends.
fn finish_day(take hole: Hole, day: [ForecastHour], run: Run) -> Choice {
  for at in run.end..day.size { hole.pass(run.hour(day, at)) }
  Choice.new(day, run, hole.minutes())
}
