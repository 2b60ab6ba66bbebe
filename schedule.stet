// Chooses the hours in which the pump runs on one day.

part schedule_rules

import ./forecast { ForecastHour }
import ./patch { Patch, minutes_to_chop, patches_after }
import ./trial_hole { TrialHole }
import ./weather { Hour }

// The pump runs in the free hours from `start` up to, but not including, `end`.
data Run { start: Int, end: Int }

const no_run = Run { start: 0, end: 0 }

fn Run.is_pump_on(self, at: Int, hour: ForecastHour) -> Bool {
  match hour.pump {
    :on => true
    :off => false
    :free => @start <= at < @end
  }
}

fn Run.hour(self, day: [ForecastHour], at: Int) -> Hour {
  day[at].with_pump(@is_pump_on(at, day[at]))
}

// A run, and what it's judged by. `price` is the sum for the pumped hours, with none below 0.
data Choice { run: Run, price: Int, pumped_hours: Int, minutes: Int }

fn Choice.new(day: [ForecastHour], run: Run, minutes: Int) -> Choice {
  claim result.run == run and result.minutes == minutes
  claim result.price == range_list(0, day.size).sum(at => run.price_in(day, at))
  claim result.pumped_hours == range_list(0, day.size).count(at => run.pumps_in(day, at))

  var price = 0, pumped_hours = 0
  for at, hour in day {
    if run.is_pump_on(at, hour) {
      price += max(hour.price, 0)
      pumped_hours += 1
    }
  }

  Choice { run, price, pumped_hours, minutes }
}

spec fn Choice.is_true(self, hole: [Patch], day: [ForecastHour]) -> Bool {
  @run.is_allowed(day)
    and @run.score(hole, day)
      == Score { minutes: @minutes, price: @price, pumped_hours: @pumped_hours, start: @run.start }
}

// The lowest rank wins. All the choices that are within the limit tie on its first part.
fn Choice.rank(self, limit: Int) -> (Int, Int, Int, Int, Int) {
  (max(@minutes, limit), @price, @pumped_hours, @minutes, -@run.start)
}

// Returns the day's hours, with the pump on as the best choice has it. `limit` is the most minutes
// that the club wants to chop. The forecast can't have a problem.
pub fn best_hours(trial: TrialHole, day: [ForecastHour], limit: Int) -> List<Hour> {
  claim are_best(result, trial.patches(), day, limit)

  run = best_choice(trial, day, limit).run
  List.filled_by(day.size, at => run.hour(day, at))
}

// Tries every run, since more pumping needn't mean less chopping. Runs share the hours that they
// begin with, so those are only worked out once.
fn best_choice(trial: TrialHole, day: [ForecastHour], limit: Int) -> Choice {
  spec first = trial.patches()

  claim result.run.is_best(first, day, limit)

  var best = finish_day(trial, day, no_run, proof_only(first)), waiting = copy trial
  for start in 0..day.size {
    // Until a run starts, the hole is as it would be with no run at all.
    invariant identical(waiting.patches(), patches_after(first, no_run.hours(day)[..start]))

    if day[start].pump is :free {
      try_runs_from(start, copy waiting, day, limit, edit best, proof_only(first))
    }

    waiting.pass(no_run.hour(day, start))
  }

  best
}

// Says whether a choice is the best of those that are tried before the run from `start` to `last`.
spec fn Choice.is_best_before(
  self,
  start: Int,
  last: Int,
  hole: [Patch],
  day: [ForecastHour],
  limit: Int,
) -> Bool {
  @is_true(hole, day) and every other: Run {
    if other == no_run or other.start < start or (other.start == start and other.end <= last) {
      not (other.is_allowed(day) and other.score(hole, day).beats(@run.score(hole, day), limit))
    }
  }
}

// The trial hole is as it would be when these runs start, and `first` is what it began the day
// with.
fn try_runs_from(
  start: Int,
  take trial: TrialHole,
  day: [ForecastHour],
  limit: Int,
  edit best: Choice,
  first: ProofOnly<List<Patch>>,
) {
  proved require 0 <= start < day.size and day[start].pump is :free
  proved require identical(trial.patches(), patches_after(first, no_run.hours(day)[..start]))
  proved require best.is_best_before(start, start, first, day, limit)

  claim best.is_best_before(start, day.size, first, day, limit)

  prove identical(no_run.hours(day), Run { start, end: start }.hours(day))
  for last in start..day.size {
    // No run that has been tried so far beats the best.
    invariant best.is_best_before(start, last, first, day, limit)

    run = Run { start, end: last + 1 }
    prove identical(run.hours(day)[..last], Run { start, end: last }.hours(day)[..last])
    trial.pass(run.hour(day, last))
    if day[last].pump is not :free { continue }

    choice = finish_day(copy trial, day, run, first)
    if choice.rank(limit) < best.rank(limit) { best = choice }
  }
}

// The trial hole is as it would be when the run ends.
fn finish_day(
  take trial: TrialHole,
  day: [ForecastHour],
  run: Run,
  first: ProofOnly<List<Patch>>,
) -> Choice {
  proved require run.is_allowed(day)
  proved require identical(trial.patches(), patches_after(first, run.hours(day)[..run.end]))

  claim result.run == run and result.is_true(first, day)

  for at in run.end..day.size {
    invariant identical(trial.patches(), patches_after(first, run.hours(day)[..at]))

    trial.pass(run.hour(day, at))
  }

  Choice.new(day, run, trial.minutes())
}
