import ./column { Column }
import ./forecast { ForecastDay }
import ./patch { Patch }
import ./samples { free_day }

// Plans for a square metre of open water, where the pump can melt a day's ice in an hour. So
// there's nothing to chop just if it runs in the last hour.
fn pumped(day: ForecastDay, limit: Int) -> Text {
  patch = Patch { column: Column.open_water(), pump_warmth: 1000.0, role: :in_hole }
  hours = best_hours(TrialHole.new(List.filled(16, patch)), day.hours, limit)
  hours.map(hour => if hour.is_pump_on { "#" } else { "." }).join("")
}

test "the pump only runs if the limit calls for it" {
  expect pumped(free_day(4), 2) == "...."
  expect pumped(free_day(4), 1) == "...#"
  expect pumped(free_day(1), 0) == "#"
}

test "hours that cost nothing, or earn money, aren't pumped without need" {
  var day = free_day(4)
  price = each(0, -5000)
  for edit hour in day.hours { hour.price = price }
  expect pumped(day, 0) == "...#"
}

test "hours that are set stay so, even if that leaves the day over the limit" {
  var day = free_day(4)
  day.hours[1].pump = :on
  day.hours[3].pump = :off
  expect pumped(day, 0) == ".#.."
}

// The day's ice takes 3 minutes to chop, and 2 once it's under 20 kg.
test "of runs that are equal in every other way, the latest wins" {
  var day = free_day()
  day.hours[23].pump = :off
  expect pumped(day, each(0, 2)) == "......................#."
}
