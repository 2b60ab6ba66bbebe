import ./column { Column }
import ./samples { AnyHour, dry_column }

// There are only four kinds of patch, so that neighbours are often alike, or differ in one way.
data Stretch { is_frozen: Bool, is_warmed: Bool, count: u8 }
type Stretches = List<Stretch> where it.size <= 6
type Hours = List<AnyHour> where it.size <= 4

test "a hole takes as long to chop as its patches would one by one" (
  stretches: Stretches,
  hours: Hours,
) {
  var patches = stretches.flat_map(stretch => {
    column = if stretch.is_frozen { dry_column(50_000) } else { Column.open_water() }
    pump_warmth = if stretch.is_warmed { 100.0 } else { 0.0 }
    List.filled(stretch.count, Patch { column, pump_warmth, role: :in_hole })
  })

  var trial = TrialHole.new(patches)
  for hour in hours {
    trial.pass(hour.hour())
    for edit patch in patches { patch.pass(hour.hour()) }
    expect trial.minutes() == chopping.work_for(patches.map(patch => patch.column)).minutes
  }
}
